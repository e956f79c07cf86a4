// A route leads from a value to one of the values inside it.

pub type Step =
  | field(Text)
  | target  // what a pointer points to

pub type Route = List<Step>

// The route as a person would write it, such as ".Style.Fonts".
pub fn text(route: [Step]) -> Text {
  route
    .map(step => match step {
      :field(name) => ".{name}"
      :target => ""
    })
    .join("")
}

// Splits a route around its last field, and returns the text before that, and its name.
pub fn last_field(route: [Step]) -> (Text, Text)? {
  at = try route.find_last_where(step => step is :field(_))
  (text(route[..at]), text(route[at..at + 1]))
}

// The route as it's written, without the steps that Go takes by itself.
pub fn outline(route: [Step]) -> Route { route.filter(step => step is not :target) }

pub fn from_last_field(route: [Step]) -> Route? {
  copy route[try route.find_last_where(step => step is :field(_))..]
}
