// Reads a number's range from its type, so that a field offers just what room.stet allows.
import fields { Fields }
import format { Shape }

pub data Range { least: Int, most: Int }

// It's worked out as the page is built, so a type with no range stops the build.
pub const range_of<T: Fields>: Range = range_in(fields.shape<T>())

fn range_in(shape: Shape) -> Range {
  :checked(_, some(rule)) = shape else panic("the type has no `where`")
  Range {
    least: rule.range?.low else panic("the type has no least value"),
    most: rule.range?.high else panic("the type has no greatest value"),
  }
}
