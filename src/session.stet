// Carries out the commands that are typed during one run.
import io
import ./commands
import ./explain
import ./paging { Tables }

pub type Session { tables: Tables, pub readonly has_complained: Bool = false }

pub type Next = go_on | quit

pub fn Session.new(take tables: Tables) -> Session { Session { tables } }

pub fn Session.run_line(edit self, line: Str) -> Next {
  command = commands.parse(line) catch problem {
    @complain(problem.message)
    return :go_on
  }

  match command {
    :blank => {}
    :walk(access) => for explained in explain.walk(@tables, access) { Console.print(explained) }
    :edit_table => @complain("the table can't be edited yet")
    :help => Console.print(commands.help)
    :quit => return :quit
  }

  :go_on
}

fn Session.complain(edit self, message: Str) {
  io.print_error("pagewalk: {message}")
  @has_complained = true
}
