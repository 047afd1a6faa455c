// Gives each project one spelling, so that "acme" and "Acme" share a line of the sheet.
import unicode
import ./entry { Choice }
import ./preferences { Preferences }

pub type Names { by_key: Map<Text, Choice> }

pub fn Names.new(settings: Preferences) -> Names {
  var by_key = Map<Text, Choice>()
  for project in settings.projects {
    _ = by_key.get_or_insert(unicode.name_key(project.name), :project(project.name))
  }

  for word in settings.breaks + ["break"] {
    _ = by_key.get_or_insert(unicode.name_key(word), :on_break)
  }

  Names { by_key }
}

// Returns what a name stands for, or none if it's blank. A name that's new becomes a project.
pub fn Names.intern(edit self, name: Str) -> Choice? {
  key = unicode.name_key(name)
  if key.is_empty() { return none }
  @by_key.get_or_insert(key, :project(unicode.trim(name)))
}

// Like `intern`, for a name that she has already charged time to. It stays a project even if her
// settings have since made it a word for a break.
pub fn Names.intern_project(edit self, name: Str) -> Choice? {
  if (try @intern(name)) is :on_break {
    @by_key[unicode.name_key(name)] = :project(unicode.trim(name))
  }

  @intern(name)
}

// Returns what she may mean by the text so far: an exact match, then the projects that contain the
// text, and then a new project if there's no exact match.
pub fn Names.matching(self, typed: Str) -> List<Choice> {
  key = unicode.name_key(typed)
  partial = @projects().filter(project => unicode.name_key(project.label()).contains(key))
  if @by_key.get(key) is some(exact) { return [exact] + partial.filter(other => other != exact) }
  if key.is_empty() { partial } else { partial + [Choice.project(unicode.trim(typed))] }
}

pub fn Names.knows(self, choice: Choice) -> Bool { @by_key.has(unicode.name_key(choice.label())) }

pub fn Names.projects(self) -> List<Choice> {
  @by_key.values().filter(choice => choice is :project(_))
}

test "the first spelling of a name is kept" {
  var names =
    Names.new(Preferences { projects: [preferences.Project { name: "Acme" }], breaks: ["lunch"] })
  expect names.intern(" ACME ") == :project("Acme")
  expect names.intern("Globex ") == :project("Globex")
    and names.intern("globex") == :project("Globex")
  expect names.intern(each("Lunch", "Break")) == :on_break
  expect names.intern(" ") is none
  expect names.projects() == [:project("Acme"), :project("Globex")]
}

test "typing narrows the projects down, and can name a new one" {
  var names = Names.new(Preferences {})
  for name in ["Acme Labs", "Globex", "Acme"] { _ = names.intern(name) }
  expect names.matching("").size == 3
  expect names.matching("ACME") == [:project("Acme"), :project("Acme Labs")]
  expect names.matching("Lab ") == [:project("Acme Labs"), :project("Lab")]
  expect names.knows(:project("Acme")) and not names.knows(:project("Lab"))
}
