// What a passage needs before it's passed on. The page says so early, and the server insists.
import ./word_list

// Returns none if the passage is ready.
pub fn problem(text: Str, list_text: Str, meaning: Str) -> Text? {
  if meaning.is_blank() {
    return "Say what your passage means, for when the relay ends."
  }

  if text.is_blank() { return "Write your passage before you pass it on." }
  word_list.problem(list_text)
}
