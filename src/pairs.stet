// Moves the brackets, stars and underscores that are directly around a passage inside its marks.
import ./line_reader { Token, add_text, adds_only_text, has_no_parts, is_text_line }

// A token while pairs are being moved. Text loses characters at its ends, and marks gain them.
type Slot { token: Token, lost_at_start: Size = 0, lost_at_end: Size = 0, gained: Text = "" }

fn Slot.text(self) -> Str {
  if @token is :part(:text(text) | :filler(text)) { text } else { "" }
}

// In "([[spoiler ch 9]]a[[/spoiler]])", the brackets belong to the passage, so they move inside.
// They stay pieces of their own, since "(a)" would be a label.
pub fn move_inside(tokens: [Token]) -> List<Token> {
  claim if is_text_line(tokens) { is_text_line(result) }
  claim adds_only_text(tokens, result)

  var slots = tokens.map(token => Slot { token }), open = List<Size>()
  for at, token in tokens {
    invariant are_slots_of(slots, tokens)

    if token is :open(_) { open.push(at) }
    if token is :close and open.pop() is some(opened) { take_pairs(edit slots, opened, at) }
  }

  var moved = List<Token>()
  for at, slot in slots {
    invariant has_no_parts(moved) or has_part_before(tokens, at)

    match slot.token {
      :open(_) => {
        moved.push(slot.token)
        add_text(edit moved, slot.gained)
      }
      :close => {
        add_text(edit moved, slot.gained)
        moved.push(slot.token)
      }
      :part(:text(text) | :filler(text)) => {
        end = max(slot.lost_at_start, text.size - slot.lost_at_end)
        add_text(edit moved, text[slot.lost_at_start..end])
      }
      :part(_) => moved.push(slot.token)
    }
  }

  moved
}

// Looks past the marks of enclosing passages, whose pairs would be left empty without this one.
fn take_pairs(edit slots: List<Slot>, opened: Size, closed: Size) {
  require opened <= closed
  claim every tokens: List<Token> {
    if are_slots_of(old slots, tokens) { are_slots_of(slots, tokens) }
  }

  loop {
    left = slots[..opened].find_last_where(
      slot => slot.token is not :open(_) and not 0 < slot.lost_at_end == slot.text().size
    ) else return
    right = closed
      + (slots[closed..].find_where(
        slot => slot.token is not :close and not 0 < slot.lost_at_start == slot.text().size
      ) else return)

    opener_at = slots[left].text().size - slots[left].lost_at_end - 1
    opener = slots[left].text().get(opener_at) else return
    closer = slots[right].text().get(slots[right].lost_at_start) else return
    if (opener, closer) is not ('(', ')') | ('*', '*') | ('_', '_') { return }

    // A character that also closes the passage before this one stays with that passage.
    if opener_at >= slots[left].lost_at_start { slots[opened].gained.insert(0, "{Char(opener)}") }
    slots[closed].gained.add("{Char(closer)}")
    slots[left].lost_at_end += 1
    slots[right].lost_at_start += 1
  }
}

spec fn has_part_before(tokens: [Token], at: Int) -> Bool {
  any earlier in 0..tokens.size { earlier < at and tokens[earlier] is :part(_) }
}

// A mark only gains from text before it, so it can't put text ahead of a heading.
spec fn are_slots_of(slots: [Slot], tokens: [Token]) -> Bool {
  slots.size == tokens.size and every at, slot in slots {
    slot.token == tokens[at] and (slot.gained.size == 0 or has_part_before(tokens, at))
  }
}
