# Matching Message Assembler
A TCP queue that holds related messages from different producers until a declared set is complete, and then delivers them as one acknowledged bundle.
