// Folds both lists of phrases into one text of symbols, on every core.

import parallel
import ./code { Code, Spelling, blocked_mark, first_symbol, permitted_mark }
import ./folding { Folded, Spacing }

pub type Kind = blocked | permitted
pub type Refusal = blank(Kind, Size) | too_large

// The text has this many zeros at each end, and a multiple of it in all, so that it can be read a
// vector at a time.
pub const margin = 64

pub data Phrases {
  // Each phrase is its symbols and its list's mark, and there are zeros between them.
  text: List<u8>,
  code: Code,

  // The character that each symbol stands for. Those before `first_symbol` mean nothing.
  chars: List<u32>,

  // The most characters in any one phrase.
  longest: Size,
}

const batch_size = 1 << 16

// A part of one list, which is folded on one core.
type Job { kind: Kind, start: Size, phrases: [Str] }

// `units` has each phrase's characters and mark. A character beyond 16 bits takes two units: its
// high bits added to `wide_unit`, and then its low ones. Folding stops at the first blank phrase.
type Batch { units: List<u16>, counts: List<CharCount>, longest: Size, blank: Size? }
type CharCount { char: u32, count: Size }

const wide_unit = 0xd800  // This is a surrogate, and so no character.

// Fails with whichever comes first: a blank phrase, or the character that's one too many.
pub fn Phrases.new(blocked: [Str], permitted: [Str], spacing: Spacing, max_chars: Size) -> Phrases
    fails Refusal {
  jobs = jobs_for(:blocked, blocked) + jobs_for(:permitted, permitted)
  check_size(jobs, spacing, max_chars)
  batches = parallel.map(jobs, job => fold_batch(job, spacing))
  for i, batch in batches {
    if batch.blank is some(index) { fail :blank(jobs[i].kind, jobs[i].start + index) }
  }

  chars = commonest_first(batches)
  code = Code(chars.size)
  var spellings = List.filled(Int(chars.max() else 0) + 1, Spelling { bytes: 0, size: 0 })
  for symbol, char in chars { spellings[char] = code.spell(symbol) }

  // A spelling is stored as four bytes, so each batch has some to spare.
  var bounds: List<Int> = [margin]
  for i, batch in batches {
    size = batch.counts.sum(each => each.count * Int(spellings[each.char].size))
    bounds.push(bounds[i] + size + 2 * jobs[i].phrases.size + 4)
  }

  for mark in [blocked_mark, permitted_mark] { spellings[mark].size = 2 }
  var text = List.filled((bounds[batches.size] + margin).round_up(64), u8(0))
  parallel.parts(edit text, bounds, (i, edit part) => spell(batches[i].units, spellings, edit part))
  Phrases { text, code, chars, longest: batches.map(batch => batch.longest).max() else 0 }
}

fn jobs_for(kind: Kind, phrases: [Str]) -> List<Job> {
  List.filled_by(phrases.size.ceil_div(batch_size), i => {
    Job { kind, start: i * batch_size, phrases: phrases.chunk_up_to(i, batch_size) }
  })
}

// Lists that might be too large are counted first, so that they're refused before they fill memory.
fn check_size(jobs: [Job], spacing: Spacing, max_chars: Size) fails Refusal {
  bytes = jobs.sum(job => job.phrases.sum(phrase => phrase.size))
  if bytes <= max_chars / folding.most_chars_per_byte { return }

  var room = max_chars, folded = Folded { chars: [], origins: [] }
  for job in jobs {
    for i, phrase in job.phrases {
      size = folding.fold_onto(edit folded, 0, phrase, spacing, false)
      if size == 0 { fail :blank(job.kind, job.start + i) }
      room = Size.of(room - size) else fail :too_large
    }
  }
}

fn fold_batch(job: Job, spacing: Spacing) -> Batch {
  mark = u32(if job.kind is :blocked { blocked_mark } else { permitted_mark })
  var units = List<u16>(), counts = List<u32>(), longest: Size = 0
  var folded = Folded { chars: [], origins: [] }, size: Size = 0
  units.reserve(job.phrases.sum(phrase => phrase.size + 1))
  for i, phrase in job.phrases {
    end = folding.fold_onto(edit folded, size, phrase, spacing, false)
    if end == size { return Batch { units: [], counts: [], longest, blank: i } }
    longest = max(longest, end - size)
    if end == folded.chars.size { folded.chars.push(0) }
    folded.chars[end] = mark
    size = end + 1
    if size >= 2048 or i == job.phrases.size - 1 {
      keep(folded.chars[..replace(edit size, 0)], edit units, edit counts)
    }
  }

  counts[mark] = 0
  Batch { units, counts: in_use(counts), longest, blank: none }
}

simd fn keep(chars: [u32], edit units: List<u16>, edit counts: List<u32>) {
  highest = chars.max() else 0
  counts.grow_to(Int(highest) + 1, 0)
  for char in chars { counts[char] += 1 }
  if highest <= 0xffff {
    for char in chars { units.push(u16.wrap(char)) }
    return
  }

  for char in chars {
    if char > 0xffff { units.push(u16(wide_unit + (char >> 16))) }
    units.push(u16.wrap(char))
  }
}

fn in_use(counts: [u32]) -> List<CharCount> {
  var used = List<CharCount>()
  for char, count in counts {
    if count > 0 { used.push(CharCount { char: u32(char), count }) }
  }

  used
}

// The marks keep their own numbers, which are control characters and so are in no folded text.
fn commonest_first(batches: [Batch]) -> List<u32> {
  highest = batches.filter_map(batch => batch.counts.last()?.char).max() else 0
  var totals = List.filled(Int(highest) + 1, u32(0))
  for batch in batches {
    for each in batch.counts { totals[each.char] += u32(each.count) }
  }

  var used = in_use(totals)
  used.sort_by_int(each => -each.count)
  List.filled_by(first_symbol, mark => u32(mark)) + used.map(each => each.char)
}

fn spell(units: [u16], spellings: [Spelling], edit text: [u8]) {
  var from: Size = 0, to: Size = 0
  while from < units.size {
    var char = Int(units[from])
    if wide_unit <= char <= wide_unit + 16 {
      from += 1
      char = ((char - wide_unit) << 16) | units[from]
    }

    spelling = spellings[char]
    text.store_le32(to, spelling.bytes)
    from += 1
    to += spelling.size
  }
}
