import system { FakeEnv }

with Env = FakeEnv.new()

type PathPart = slash | dot | tilde | space | dollar | name

table spelling(part: PathPart) -> Str {
  :slash  => "/"
  :dot    => "."
  :tilde  => "~"
  :space  => " "
  :dollar => "$"
  :name   => "data"
}

test "the folder is under XDG_DATA_HOME, or else under HOME" {
  expect find() fails :no_home
  Env.vars["HOME"] = "/me"
  expect find().display() == "/me/.local/share/one-hold"
  Env.vars["XDG_DATA_HOME"] = ""
  expect find().display() == "/me/.local/share/one-hold"
  Env.vars["XDG_DATA_HOME"] = "/data"
  expect find().display() == "/data/one-hold"
}

test "whatever XDG_DATA_HOME is, the folder doesn't depend on where I start" (parts: [PathPart]) {
  data_home = parts.map(part => spelling(part)).join("")
  Env.vars["HOME"] = "/me"
  Env.vars["XDG_DATA_HOME"] = data_home
  path = find().display()
  expect path.starts_with("/") and path.ends_with("/one-hold")
  expect (path == "/me/.local/share/one-hold") == (parts.first() != :slash)
}
