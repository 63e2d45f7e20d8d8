// The output of `routec list`.
import unicode
import ./source { Source }

pub fn list(file: Source) -> Text {
  unicode.format_table(file.routes.map(route => [route.method, route.path, route.handler]), [])
}
