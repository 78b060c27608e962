// Each letter is learned in three stages, with less help at each.
pub table Stage | title: Str    | instruction: Str {
  trace         | "Trace"       | "Follow the pale letter, starting at the 1."
  imitate       | "Copy"        | "Look at the model, and write it on the line."
  recall        | "From memory" | "The model is covered. Write it unaided."
}
