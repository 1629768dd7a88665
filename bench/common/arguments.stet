// Reads the arguments of a benchmark or a test. A wrong one ends the program, and lists their
// names.

pub type Arguments { names: List<Text>, given: List<Text> }

// A program is given all of its arguments, in this order, or none.
pub fn Arguments.new(take names: List<Text>) -> Arguments {
  arguments = Arguments { names, given: Env.args().map(argument => "{argument}") }
  if arguments.given.size != 0 and arguments.given.size != arguments.names.size {
    arguments.refuse()
  }

  arguments
}

pub fn Arguments.text(self, name: Str) -> Text {
  position = @names.find_where(known => known == name) else panic("no argument is called {name}")
  @given.get(position) else @refuse()
}

pub fn Arguments.count(self, name: Str, default: Size? = none, least: Size = 1) -> Size {
  if @given.is_empty() and default is some(count) { return count }
  if @text(name).to_int() is some(count) and count >= least { count } else { @refuse() }
}

// An optimized build leaves the values out of a panic's message, so the names are logged.
pub fn Arguments.refuse(self) -> never {
  Log.line("the arguments are {@names.join(", ")}")
  panic("an argument is missing or wrong")
}
