// Reads a save, and salvages what it can from a damaged one. It's a part of progress, since no
// other module may fill in a tin's entry. A save looks like this:
//
//     {"tin":"mustard","entries":[["peppermints",{…}],["mustard",{…}]]}
part of progress

pub fn is_damaged(save: Str) -> Bool { json.try_decode<Progress>(save) is none }

// A tin that can't be read starts again, and doesn't take the others with it.
pub fn read_save(save: Str) -> Progress? {
  // Otherwise the page would fall back on what an older page saved.
  claim result is not none

  json.try_decode<Progress>(save) else salvage(save)
}

// A damaged save may not even be JSON, so this goes by what's on either side of each tin's name.
fn salvage(save: Str) -> Progress {
  var progress = Progress()
  for tin in Tin.all {
    pieces = save.split_text(json.encode(tin))
    for index in 1..pieces.size {
      if leads_to_chosen_tin(pieces[index - 1]) { progress.tin = tin }
      if entry_at_start(pieces[index], tin) is some(entry) { progress.entries[tin] = entry }
    }
  }

  progress
}

// The chosen tin is the only one that's a field's value, so only its name comes after a colon. An
// entry's name comes after a bracket.
fn leads_to_chosen_tin(before_name: Str) -> Bool { before_name.trim_end().ends_with(":") }

// It's read as a save of its own, since only a whole save has its older layouts upgraded.
fn entry_at_start(after_name: Str, tin: Tin) -> Entry? {
  work = try through_first_object(after_name)
  alone = try json.try_decode<Progress>(`{"entries":[[` + json.encode(tin) + work + "]]}")
  alone.entries.get(tin)
}

// Returns none if the text ends before that object does. No string in a save has a brace in it.
fn through_first_object(text: Str) -> Str? {
  var depth = 0
  for index, byte in text.bytes {
    if byte == '{' { depth += 1 }
    if byte != '}' { continue }
    depth -= 1
    if depth == 0 { return text.first_bytes(index + 1) }
  }

  none
}
