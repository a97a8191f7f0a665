// Every key that the editor acts on, and what it does. A shortcut is added to `command_of`, and so
// stores any number that's being typed before it runs.
import extra/term_ui as ui
import extra/tui { Event, Key, Mods }
import ./app { App, Page }
import ./shape { Outline }

type Command =
  | turn_page(Int)
  | toggle_sample
  | set_outline(Outline)
  | next_field
  | go_to_letter(Char)
  | forget_width
  | choose_nib
  | remove_nib
  // The editor has nothing to do but store the number.
  | only(FollowUp)

// What's left to do once the editor has had a key. One that's passed on goes to the page's widget,
// and then to `ui.run`.
pub table FollowUp | is_passed_on: Bool {
  nothing          | false
  pass_on          | true
  save_guide       | false
  quit             | false
  suspend          | true
}

table command_of(page: Page, key: Key, mods: Mods) -> Command? {
  _                              | :tab          | _      => :turn_page(if mods.has_shift { -1 } else { 1 })
  _                              | :char('t')    | :ctrl  => :toggle_sample
  _                              | :char('g')    | :ctrl  => :only(:save_guide)
  _                              | :char('q')    | :ctrl  => :only(:quit)
  _                              | :char('z')    | :ctrl  => :only(:suspend)
  _                              | :char('c')    | :ctrl  => :only(:pass_on)  // `ui.run` then ends.
  :shape                         | :char('o')    | :plain => :set_outline(:oval)
  :shape                         | :char('a')    | :plain => :set_outline(:arch)
  :shape                         | :char('d')    | :plain => :set_outline(:diamond)
  :shape or :letters or :spacing | :enter        | :plain => :next_field
  :letters                       | :char(letter) | :plain => :go_to_letter(letter)
  :letters                       | :delete       | :plain => :forget_width
  :nibs                          | :enter        | :plain => :only(:nothing)
  :nibs                          | :char(' ')    | :plain => :choose_nib
  :nibs                          | :delete       | :plain => :remove_nib
  _                              | _             | _      => none
}

// The keys that the page's list or text input acts on. Any character counts, even if it's ignored.
table is_for_widget(page: Page, key: Key, mods: Mods) -> Bool {
  _        | :char(_)                      | :plain => true
  _        | :up or :down or :home or :end | :plain => true
  :wording | _                             | _      => edits_wording(key, mods)
  _        | :page_up or :page_down        | :plain => true
  :letters | :left or :right               | :plain => true
  _        | _                             | _      => false
}

table edits_wording(key: Key, mods: Mods) -> Bool {
  :left or :right  | :plain or :ctrl or :alt  => true  // Move by a letter or a word.
  :char('b' | 'f') | :ctrl or :alt            => true  // The same, back or forward.
  :char('a' | 'e') | :ctrl                    => true  // Move to the start or end of the line.
  :char('p' | 'n') | :ctrl                    => true  // Move to the previous or next line.
  :enter           | :plain or :shift or :alt => true  // Start a new line.
  :char('j')       | :ctrl                    => true  // The same.
  :delete          | :plain                   => true  // Erase the next letter.
  :char('u' | 'k') | :ctrl                    => true  // Cut to the start or end of the line.
  :char('w')       | :ctrl                    => true  // Cut the word before the cursor.
  :char('d')       | :alt                     => true  // Cut the word after it.
  :char('y')       | :ctrl                    => true  // Put back what was cut.
  :char('_')       | :ctrl or :ctrl_alt       => true  // Undo or redo.
  _                | _                        => false
}

// Once a number has begun, a character that isn't a command is part of it. So "2 1/2" is refused
// whole, and isn't stored as 2, then 1 and then 2.
table is_in_number(page: Page, is_typing: Bool, char: Char) -> Bool {
  _        | _     | '0'..='9' or '.'                     => true
  :letters | false | ','                                  => false
  _        | _     | ','                                  => true
  _        | false | _                                    => false
  _        | true  | ' ' or '/' or '¼'..='¾' or '⅐'..='⅞' => true
  _        | true  | _                                    => command_of(page, :char(char), :plain) is none
}

// Whether a + or - could be the sign of the next number. Nibs has nothing to nudge, so there it's
// just part of any number that has begun.
fn takes_sign(page: Page, is_typing: Bool) -> Bool {
  page.has_nudges or (page is :nibs and not is_typing)
}

type Job = sign(Char) | add_to_number(Text) | erase | drop_number | dismiss | run(Command)

// Returns none for a key with no job.
fn job_of(editor: App, event: Event) -> Job? {
  (page, is_typing) = (editor.page, editor.entry.is_typing())
  has_field = editor.field() is not none
  match event {
    :key(:char(char), :plain) if char is '+' | '-' and takes_sign(page, is_typing) => :sign(char)
    :key(:char(char), :plain) if has_field and is_in_number(page, is_typing, char) =>
      :add_to_number("{char}")
    :paste(pasted) if has_field => :add_to_number(pasted.trim())
    // Some terminals send Ctrl-H for Backspace.
    :key(:backspace, _) | :key(:char('h'), :ctrl) if page is not :guide => if is_typing {
      :erase
    } else {
      :run(:only(:pass_on))
    }
    :key(:escape, _) => if is_typing { :drop_number } else { :dismiss }
    :key(key, mods) if command_of(page, key, mods) is some(command) => :run(command)
    :key(key, mods) if not is_for_widget(page, key, mods) => none
    else => :run(:only(:pass_on))
  }
}

// Gives the editor any key or paste that has come, before a widget sees it.
pub fn listen(edit editor: App) -> FollowUp {
  var follow_up = FollowUp.nothing
  ui.intercept_keys(event => {
    follow_up = take_event(edit editor, event)
    not follow_up.is_passed_on
  })

  follow_up
}

fn take_event(edit editor: App, event: Event) -> FollowUp {
  // Ctrl-L has no job here. It's passed on, for `ui.run` to redraw.
  job = job_of(editor, event) else return :pass_on

  editor.begin_key()
  var follow_up = FollowUp.nothing
  match job {
    :sign(char) => editor.press_sign(char)
    :add_to_number(text) => for char in text.chars { editor.type_char(char) }
    :erase => editor.erase()
    :drop_number => editor.drop_number()
    :dismiss => editor.dismiss_messages()
    :run(command) => follow_up = store_and_run(edit editor, command)
  }

  if job is not :sign(_) { editor.forget_sign() }
  follow_up
}

fn store_and_run(edit editor: App, command: Command) -> FollowUp {
  is_refused = not editor.finish_entry()

  // A letter's key goes on even then, or the next width would be stored for the wrong letter.
  if is_refused and command is not :go_to_letter(_) { return :nothing }

  match command {
    :turn_page(step) => editor.turn_page(step)
    :toggle_sample => editor.toggle_sample()
    :set_outline(outline) => editor.change((edit card) => card.shape.outline = outline)
    :next_field => editor.next_field()
    :go_to_letter(letter) => editor.go_to_letter(letter)
    :forget_width => editor.forget_width()
    :choose_nib => editor.choose_nib()
    :remove_nib => editor.remove_nib()
    :only(follow_up) => return follow_up
  }

  :nothing
}
