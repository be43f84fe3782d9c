// The bytes of an update. Every one is added here, so that the proofs know what a terminal has made
// of them so far. Each caller has to prove that the terminal accepts its command.

import ./cell { Cell, write_text }
import ./shift { Offset }
import ./style { Style, write_change }
import ./terminal { Command, Script, Terminal, all_garblings, spelled, spelling, unknown_rows }
import ./title { is_title }

pub type Output {
  text: Text,
  sent: ProofOnly<Script>,
  pub readonly start: ProofOnly<Terminal>,
  pub readonly terminal: ProofOnly<Terminal>,
}
  claim @text == spelled(@sent.commands), @start.run(@sent.commands) == @terminal
  claim every method { @start == old @start }

pub fn Output.new(start: ProofOnly<Terminal>) -> Output {
  claim result.start == start, result.terminal == start

  Output { text: "", sent: proof_only(Script { commands: [] }), start, terminal: start }
}

pub fn Output.size(self) -> Size { @text.size }

pub fn Output.into_text(take self) -> Text {
  claim @start.is_turned_into(result, @terminal)

  @text
}

// Writes the cell's text, and then U+200C if asked.
pub fn Output.print(edit self, cell: Cell, adds_non_joiner: Bool = false) {
  spec command = if adds_non_joiner { Command.print_with_non_joiner(cell) } else { :print(cell) }
  proved require @terminal.obey(command) is not none
  claim @terminal == (old @terminal).obey(command)

  write_text(edit @text, cell)
  if adds_non_joiner { @text.add("\u{200c}") }
  record(edit @sent, edit @terminal, @start, proof_only(command))
}

pub fn Output.control(edit self, byte: Ascii) {
  spec command = Command.control(byte)
  proved require @terminal.obey(command) is not none
  claim @terminal == (old @terminal).obey(command)

  @text.push(byte)
  record(edit @sent, edit @terminal, @start, proof_only(command))
}

// Writes a sequence that has no numbers.
pub fn Output.command(edit self, name: Ascii) {
  spec command = Command.sequence([], name)
  proved require @terminal.obey(command) is not none
  claim @terminal == (old @terminal).obey(command)

  @text.add("\u{1b}[")
  @text.push(name)
  record(edit @sent, edit @terminal, @start, proof_only(command))
}

// Writes a sequence that takes one number, which can be left out if it's 1.
pub fn Output.counted(edit self, count: Int, name: Ascii) {
  require count >= 1  // A terminal reads 0 as 1.
  proved require @terminal.is_ready(), @terminal.counted(count, name) is not none
  claim @terminal == (old @terminal).counted(count, name)

  spec command = Command.sequence(if count == 1 { [] } else { [count] }, name)
  @text.add("\u{1b}[")
  if count != 1 { @text.add_int(count) }
  @text.push(name)
  record(edit @sent, edit @terminal, @start, proof_only(command))
}

pub fn Output.place_cursor(edit self, x: Size, y: Size) {
  spec command = Command.sequence([y + 1, x + 1], 'H')
  proved require @terminal.obey(command) is not none
  claim @terminal == (old @terminal).obey(command)

  @text.add("\u{1b}[{y + 1};{x + 1}H")
  record(edit @sent, edit @terminal, @start, proof_only(command))
}

// Writes a sequence that takes the first and last of some rows or columns.
pub fn Output.span(edit self, start: Size, end: Size, name: Ascii) {
  spec command = Command.sequence([start + 1, end], name)
  proved require @terminal.obey(command) is not none
  claim @terminal == (old @terminal).obey(command)

  @text.add("\u{1b}[{start + 1};{end}")
  @text.push(name)
  record(edit @sent, edit @terminal, @start, proof_only(command))
}

// Moves what's between the margins up by the offset, or down if it's negative.
pub fn Output.scroll(edit self, offset: Offset) {
  proved require @terminal.reading is :between_commands
  proved require offset != 0, @terminal.scroll(offset) is not none
  claim @terminal == (old @terminal).scroll(offset)

  count = offset.abs()
  name: Ascii = if offset > 0 { 'S' } else { 'T' }
  spec command = Command.sequence(if count == 1 { [] } else { [count] }, name)
  @text.add("\u{1b}[")
  if count != 1 { @text.add_int(count) }
  @text.push(name)
  record(edit @sent, edit @terminal, @start, proof_only(command))
}

pub fn Output.set_wrapping(edit self, is_on: Bool) {
  proved require @terminal.is_ready()
  claim @terminal == Terminal { ..old @terminal, wraps: is_on }

  @text.add(if is_on { "\u{1b}[?7h" } else { "\u{1b}[?7l" })
  record(edit @sent, edit @terminal, @start, proof_only(:set_mode(7, is_on)))
}

// Allows left and right margins to be set, or takes them away.
pub fn Output.set_margin_mode(edit self, is_on: Bool) {
  proved require @terminal.reading is :between_commands, @terminal.options.has_left_right_margins
  claim @terminal == Terminal { ..old @terminal, margins: (old @terminal).margins.with_mode(is_on) }

  @text.add(if is_on { "\u{1b}[?69h" } else { "\u{1b}[?69l" })
  record(edit @sent, edit @terminal, @start, proof_only(:set_mode(69, is_on)))
}

// Ends whatever character, sequence or string the terminal is partway through.
pub fn Output.interrupt(edit self) {
  proved require @terminal.reading is :anywhere
  claim @terminal == Terminal { ..old @terminal, reading: :between_commands }

  @control('\u{18}')
  @text.add("\u{1b}\\")
  record(edit @sent, edit @terminal, @start, proof_only(:end_string))
}

// Turns insert mode off, makes ASCII the first character set, and shifts in to that set. Then it
// gives any joiner that's waiting an invisible character, which may leave a trace on the screen.
pub fn Output.reset_printing(edit self) {
  proved require @terminal.is_ready()
  claim @terminal == Terminal {
    ..old @terminal,
    rows: unknown_rows(old @terminal.width, old @terminal.rows.size),
    x: none,
    y: none,
    garblings: all_garblings(false),
  }

  @text.add("\u{1b}[4l")
  record(edit @sent, edit @terminal, @start, proof_only(:sequence([4], 'l')))
  @text.add("\u{1b}(B")
  record(edit @sent, edit @terminal, @start, proof_only(:ascii_in_g0))
  @control('\u{f}')
  @text.add("\u{200c}")
  record(edit @sent, edit @terminal, @start, proof_only(:non_joiner))
}

pub fn Output.set_cursor_shown(edit self, is_shown: Bool) {
  proved require @terminal.is_ready()
  claim @terminal == Terminal { ..old @terminal, is_cursor_shown: is_shown }

  @text.add(if is_shown { "\u{1b}[?25h" } else { "\u{1b}[?25l" })
  record(edit @sent, edit @terminal, @start, proof_only(:set_mode(25, is_shown)))
}

pub fn Output.set_title(edit self, title: Text) {
  proved require @terminal.is_ready(), is_title(title)
  claim @terminal == Terminal { ..old @terminal, title }

  @text.add("\u{1b}]2;{title}\u{7}")
  record(edit @sent, edit @terminal, @start, proof_only(:set_title(title)))
}

pub fn Output.change_style(edit self, from: Style, to: Style) {
  proved require @terminal.reading is :between_commands, @terminal.pen == from
  claim @terminal == Terminal { ..old @terminal, pen: to }

  if from == to { return }
  codes = write_change(edit @text, from, to)
  record(edit @sent, edit @terminal, @start, proof_only(:sequence(codes, 'm')))
}

// This is only for the proofs, and does nothing in a build.
fn record(
  edit sent: ProofOnly<Script>,
  edit terminal: ProofOnly<Terminal>,
  start: ProofOnly<Terminal>,
  command: ProofOnly<Command>,
) {
  proved require start.run(sent.commands) == terminal, terminal.obey(command) is not none
  claim spelled(sent.commands) == spelled(old sent.commands) + spelling(command)
  claim terminal == (old terminal).obey(command), start.run(sent.commands) == terminal

  sent = proof_only(Script { commands: sent.commands + [command] })
  terminal = proof_only(terminal.obey(command) else terminal)
}
