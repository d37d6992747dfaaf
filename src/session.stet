// Carries out the commands that are typed during one run.
import io
import user
import ./commands
import ./editor
import ./explain
import ./keeping { Keeper, Keeping }
import ./messages { unchanged_notice }
import ./paging { Access }
import ./table_text { Mistake }
import ./walking { Contents }

// A text with a mistake replaces the tables too, so that no walk answers from an older version.
type Loaded = usable(Contents) | broken(Mistake)

// The text is kept as it was written, with its comments and mistakes, for the next edit.
pub type Session {
  pub readonly text: Text,
  loaded: Loaded,
  pub readonly keeping: Keeping,
  pub readonly has_complained: Bool = false,
  pub readonly has_undecided_answer: Bool = false,
}
  // What's loaded is never out of date with the text.
  claim match @loaded {
    :usable(contents) => table_text.parse(@text) returns parsed and identical(parsed, contents)
    :broken(mistake) => table_text.parse(@text) fails found and found == mistake
  }

pub type Next = go_on | quit

pub fn Session.new(take text: Text, take keeping: Keeping) -> Session {
  claim result.text == text and identical(result.keeping, keeping)

  loaded = load(text)
  Session { text, loaded, keeping }
}

// Returns false if the text needs keeping, and couldn't be left in a file.
pub fn Session.finish(edit self) -> Bool {
  claim @text == old @text

  @keeping.finish(@text)
}

fn load(text: Str) -> Loaded {
  Loaded.usable(table_text.parse(text)) catch mistake { :broken(mistake) }
}

pub fn Session.mistake(self) -> Mistake? {
  claim (result is none) == (table_text.parse(@text) succeeds)

  if @loaded is :broken(mistake) { mistake } else { none }
}

pub fn Session.run_line(edit self, line: Str) -> Next {
  // No other line may end the run.
  claim (result == :quit) == (commands.parse(line) returns :quit)

  // "edit" does just what edit_table does. No other line opens the editor, or touches the text or
  // its keeping.
  claim never uses user.any_editor except [Session.edit_table]
  claim before Session.edit_table(given) { identical(given, old self) }
  claim if commands.parse(line) returns :edit_table {
    Session.edit_table.calls.size == 1
      and every Session.edit_table(edited) returned _ { identical(self, edited) }
  } else {
    Session.edit_table never called and @text == old @text and identical(@keeping, old @keeping)
  }

  // An access is answered from the current text, and isn't answered at all while the text has a
  // mistake.
  claim if commands.parse(line) returns :walk(access) {
    if table_text.parse(old @text) returns contents {
      not io.print_error called and io.printed() == as_lines(explain.answer(contents, access).lines)
    } else {
      io.printed() == [] and io.print_error called and @has_complained
    }
  }

  // Every "can't tell" is remembered for the exit code, and nothing else counts as one.
  claim @has_undecided_answer
    == (old @has_undecided_answer
      or (commands.parse(line) returns :walk(access)
        and table_text.parse(old @text) returns contents
        and not explain.answer(contents, access).is_decided))

  claim if commands.parse(line) fails {
    io.printed() == [] and io.print_error called and @has_complained
  }

  command = commands.parse(line) catch problem {
    @complain(problem.message)
    return :go_on
  }

  match command {
    :blank => {}
    :walk(access) => @walk(access)
    :edit_table => @edit_table()
    :help => Console.print(commands.help)
    :quit => return :quit
  }

  :go_on
}

fn Session.walk(edit self, access: Access) {
  match @loaded {
    :usable(contents) => {
      answer = explain.answer(contents, access)
      print_lines(answer.lines)
      if not answer.is_decided { @has_undecided_answer = true }
    }
    :broken(mistake) => @point_out(mistake)
  }
}

spec fn as_lines(lines: [Text]) -> [u8] { lines.flat_map(line => line.bytes + ['\n']) }

fn print_lines(lines: [Text]) {
  claim io.printed() == as_lines(lines)

  for line in lines { Console.print(line) }
}

pub fn Session.edit_table(edit self) {
  // The editor is opened once, on the current text.
  claim user.any_editor.calls.size == 1
  claim before user.any_editor(opened, _, _) { opened == old @text }

  // Only a save changes the text, so no mistake or failure can lose it.
  claim every user.any_editor returned edited {
    @text == if edited is :saved(text) { text } else { old @text }
  }

  claim if not user.any_editor returned _ { @text == old @text }

  // The text that the run began with is never forgotten.
  claim @keeping.first_text() == (old @keeping).first_text()

  // A new text is kept before anything is printed, since a closed pipe would end the run.
  claim if old @keeping is :in_file(_) and @text != old @text { Keeper.keep(text: @text) called }
  claim before Console.print(line) {
    old @keeping is :this_run_only or line == unchanged_notice or Keeper.keep returned _
  }

  // The notice is all that's printed for an edit that changed nothing, and no other edit gets it.
  claim every user.any_editor returned edited {
    if edited is :saved(text) and text == old @text {
      io.printed() == as_lines([unchanged_notice])
    } else {
      Console.print(unchanged_notice) never called
    }
  }

  match editor.open(@text) {
    :saved(text) if text == @text => {
      Console.print(unchanged_notice)
      @point_out_any_mistake()
    }
    :saved(text) => @replace_text(text)
    :problem(message) => @complain(message)
  }
}

fn Session.replace_text(edit self, text: Str) {
  @keeping.update(text)
  @text = text
  @loaded = load(text)
  match @loaded {
    :usable(contents) =>
      Console.print(messages.loaded_line(contents, is_kept: @keeping is :in_file(_)))
    :broken(mistake) => @point_out(mistake)
  }
}

pub fn Session.point_out_any_mistake(edit self) {
  if @mistake() is some(mistake) { @point_out(mistake) }
}

fn Session.point_out(edit self, mistake: Mistake) {
  @complain("{mistake}; type edit to fix the table")
}

fn Session.complain(edit self, message: Str) {
  messages.print_problem(message)
  @has_complained = true
}
