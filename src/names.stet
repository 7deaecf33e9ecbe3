// The short texts that pipelines and runners refer to things by.

// The name of a project, a pipeline or a runner, which only people read.
pub type Title = Text where 1 <= it.size <= 200

const name_letters = ascii_set_where(c => c is 'a'..='z' | 'A'..='Z' | '0'..='9' | '_' | '-')

// The name of a step, an axis or an output.
pub type Name = Text
  where 1 <= it.size <= 100 and it.bytes.all(c => name_letters.has(c)),
    "must be 1 to 100 letters, digits, hyphens or underscores"

// Something that a runner offers and a job asks for. Braces are kept for a step's placeholders.
pub type Label = Text
  where 1 <= it.size <= 200 and not it.has('{') and not it.has('}'),
    "must be 1 to 200 bytes, with no braces"
