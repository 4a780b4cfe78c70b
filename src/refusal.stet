// Why a request wasn't carried out. Nothing has changed, except perhaps after `unavailable`.
import json { Json }

pub type Code =
  | bad_request     // The request is malformed, or contradicts its recipe.
  | denied          // The client hasn't signed in.
  | unknown_recipe  // No recipe has that name.
  | conflict        // It contradicts what's already stored.
  | stale_receipt   // No set is held under that receipt any longer.
  | too_large       // It's over one of the size limits.
  | full            // There's no room for more data.
  | unavailable     // Saving failed, and the change may or may not have been made.

pub Code is Json

pub data Refusal { code: Code, message: Text }

pub fn Refusal.new(code: Code, message: Str) -> Refusal { Refusal { code, message } }

pub fn no_room() -> Refusal { Refusal(:full, "the server has no room for more data") }

pub fn unknown_outcome() -> Refusal {
  Refusal(:unavailable, "the change may or may not have been saved, so send it again")
}
