// Refuses a new name or source that shows nothing, at its field.
import calls
import ../share/names

pub fn check_name(name: Str) {
  if not names.is_readable(name) {
    fail calls.invalid("Enter a name that can be read.", field: "name")
  }
}

pub fn check_source(source: Str) {
  if not names.is_readable(source) {
    fail calls.invalid("Cite a source that can be read.", field: "source")
  }
}
