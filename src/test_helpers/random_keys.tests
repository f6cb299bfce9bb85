// What a trainee might do, as types that a test can draw at random.
import ./keyboard { delete, down, escape, left, right, up }

pub type Typed = Int where -10_000 <= it <= 10_000
pub type Steps = Int where -8 <= it <= 8

pub type Action =
  | go(Steps, Steps)
  | enter(Typed)
  | type_and_cancel(Typed)
  | delete
  | add
  | remove
  | earlier
  | later
  | shortest_hours
  | next_plan
  | undo
  | propose(accepts: Bool, is_from_selection: Bool)

pub type Actions = List<Action> where it.size <= 30

pub fn keys_for(action: Action) -> Text {
  match action {
    :go(rows, columns) => {
      (vertical, sideways) =
        (if rows < 0 { up } else { down }, if columns < 0 { left } else { right })
      vertical.repeat(rows.abs()) + sideways.repeat(columns.abs())
    }
    :enter(number) => "{number}\r{escape}"  // Escape drops an entry that was refused.
    :type_and_cancel(number) => "{number}{escape}"
    :delete => delete
    :add => "a"
    :remove => "x"
    :earlier => "["
    :later => "]"
    :shortest_hours => "t"
    :next_plan => "n"
    :undo => "u"
    :propose(_, is_from_selection) => if is_from_selection { "f" } else { "b" }
  }
}

pub type Digit = Int where 0 <= it <= 9
pub type Printable = Char where not it.is_unsafe_to_print()
pub type Stroke = digit(Digit) | key(Printable) | paste(Digit) | paste_other(Printable)
