// The lines that a shopkeeper is told, each marked with how long it's a secret, and the backlog of
// those that they miss while they're away.
part proofs/news

import ./week { Night }

const max_backlog = 100

// Dawn makes a night's whispers and searches public, but may never say where a jar was. A prompt is
// marked like the secret before it, since it makes no sense alone.
pub type Secrecy = open | until_dawn(Night) | for_good

pub data Line { text: Text, secrecy: Secrecy = :open }

// Splits a text that tells no secret.
pub fn open_lines(text: Str) -> List<Line> {
  claim result.size == text.parts('\n').size
  claim every at, line in result { line.secrecy is :open and line.text == text.parts('\n')[at] }

  text.split('\n').map(line => Line { text: line })
}

pub fn text_of(lines: [Line]) -> Text { lines.map(line => line.text).join("\n") }

// The latest lines that a shopkeeper has missed. `is_cut` is set if there were earlier ones.
pub type Backlog { pub readonly lines: List<Line>, pub readonly is_cut: Bool }
  claim @lines.size <= 100

pub fn Backlog.new() -> Backlog { Backlog { lines: [], is_cut: false } }

pub fn Backlog.add(edit self, take lines: List<Line>) {
  claim @follows(old self, old lines)

  @lines.append(lines)
  if @lines.size > max_backlog {
    @lines.remove_range(0, @lines.size - max_backlog)
    @is_cut = true
  }
}

// Whether this has the last 100 of the lines in `before` and `added`, in order.
pub spec fn Backlog.follows(self, before: Backlog, added: [Line]) -> Bool {
  all = before.lines + added
  @lines == all[max(all.size - 100, 0)..] and @is_cut == (before.is_cut or all.size > 100)
}

// Someone who is excused is told no secret, even one that was meant for them before that.
pub fn Backlog.to_show(self, is_excused_tonight: Bool, tonight: Night) -> List<Line> {
  claim is_excused_tonight or result == @lines

  @lines.filter(line => not is_excused_tonight or is_public(line.secrecy, tonight))
}

fn is_public(secrecy: Secrecy, tonight: Night) -> Bool {
  match secrecy {
    :open => true
    :until_dawn(night) => night < tonight
    :for_good => false
  }
}

// What two backlogs must have in common for the proof in town_secrecy.stet.
pub spec fn Backlog.agrees_in_public(self, other: Backlog) -> Bool {
  @is_cut == other.is_cut and differ_only_in_secrets(@lines, other.lines)
}

pub spec fn differ_only_in_secrets(a: [Line], b: [Line]) -> Bool {
  a.size == b.size and every at, line in a {
    line.secrecy == b[at].secrecy and if line.secrecy is :open { line == b[at] }
  }
}

// A player may learn all of their backlog, and one who is excused only what a dawn has since told.
pub spec fn Backlog.agrees_for(
  self,
  other: Backlog,
  is_excused_tonight: Bool,
  tonight: Night,
) -> Bool {
  if not is_excused_tonight { return self == other }
  @lines.size == other.lines.size and every at, line in @lines {
    if line.secrecy is :until_dawn(night) and night < tonight { line == other.lines[at] }
  }
}
