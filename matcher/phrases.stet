// Folds both lists of phrases into one text of symbols, on every core.

import parallel
import ./code { Code, Spelling, blocked_tag, first_symbol }
import ./folding { Folded }
import ./forms { Kind }
import ./letters { Spacing }
import ./words { Placement }

pub type Refusal = blank(Kind, Size) | too_large

// The text has this many zeros at each end, and a multiple of it in all, so that it can be read a
// vector at a time.
pub const margin = 64

pub data Phrases {
  // Each phrase is its symbols and its tag, and there are zeros between them.
  text: List<u8>,
  code: Code,

  // The character that each symbol stands for. Those before `first_symbol` mean nothing.
  chars: List<u32>,

  totals: LengthTotals,
}

// These are of the phrases' lengths in characters.
pub data LengthTotals {
  count: Size = 0,
  longest: Size = 0,
  total: Int = 0,
  total_of_squares: Int = 0,
}

fn LengthTotals.of(length: Size) -> LengthTotals {
  LengthTotals { count: 1, longest: length, total: length, total_of_squares: length * length }
}

fn LengthTotals.add(edit self, other: LengthTotals) {
  @count += other.count
  @longest = max(@longest, other.longest)
  @total += other.total
  @total_of_squares += other.total_of_squares
}

const batch_size = 1 << 16

// A part of one list, which is folded on one core.
type Job { kind: Kind, start: Size, phrases: [Str], placements: [Placement] }

inline fn Job.placement(self, index: Size) -> Placement {
  if @placements.is_empty() { :anywhere } else { @placements[index] }
}

// `units` has each phrase's characters and tag. A character beyond 16 bits takes two units: its
// high bits added to `wide_unit`, and then its low ones. Folding stops at the first blank phrase.
type Batch { units: List<u16>, counts: List<CharCount>, totals: LengthTotals, blank: Size? }
type CharCount { char: u32, count: Size }

const wide_unit = 0xd800  // This is a surrogate, and so no character.

// `placements` has one for each blocked phrase and then each permitted one, or is empty if they all
// count anywhere.
//
// Fails with whichever comes first: a blank phrase, or the character that's one too many.
pub fn Phrases.new(
  blocked: [Str],
  permitted: [Str],
  spacing: Spacing,
  max_chars: Size,
  placements: [Placement] = [],
) -> Phrases fails Refusal {
  require placements.is_empty() or placements.size == blocked.size + permitted.size

  jobs = jobs_for(:blocked, blocked, placements.first_items(blocked.size))
    + jobs_for(:permitted, permitted, placements.last_items(permitted.size))
  check_size(jobs, spacing, max_chars)
  batches = parallel.map(jobs, job => fold_batch(job, spacing))
  var totals = LengthTotals {}
  for i, batch in batches {
    if batch.blank is some(index) { fail :blank(jobs[i].kind, jobs[i].start + index) }
    totals.add(batch.totals)
  }

  chars = commonest_first(batches)
  code = Code(chars.size)
  spellings = Spellings(chars, code)

  // A spelling is stored as four bytes, so each batch has some to spare.
  var bounds: List<Int> = [margin]
  for i, batch in batches {
    size = batch.counts.sum(each => each.count * Int(spellings.of(each.char).size))
    bounds.push(bounds[i] + size + 2 * batch.totals.count + 4)
  }

  var text = List.filled((bounds[batches.size] + margin).round_up(64), u8(0))
  parallel.parts(edit text, bounds, (i, edit part) => spell(batches[i].units, spellings, edit part))
  Phrases { text, code, chars, totals }
}

fn jobs_for(kind: Kind, phrases: [Str], placements: [Placement]) -> List<Job> {
  List.filled_by(phrases.size.ceil_div(batch_size), i => {
    own = if placements.is_empty() { placements } else { placements.chunk_up_to(i, batch_size) }
    Job {
      kind,
      start: i * batch_size,
      phrases: phrases.chunk_up_to(i, batch_size),
      placements: own,
    }
  })
}

// Lists that might be too large are counted first, so that they're refused before they fill memory.
fn check_size(jobs: [Job], spacing: Spacing, max_chars: Size) fails Refusal {
  bytes = jobs.sum(job => forms.most_texts(job.kind) * job.phrases.sum(phrase => phrase.size))
  if bytes <= max_chars / folding.most_chars_per_byte { return }

  var total = 0, folded = Folded { chars: [], origins: [] }, texts = List<u32>()
  for job in jobs {
    for i, phrase in job.phrases {
      size = folding.fold_onto(edit folded, 0, phrase, spacing, false)
      if size == 0 { fail :blank(job.kind, job.start + i) }
      texts.clear()
      forms.add_texts(edit texts, job.kind, job.placement(i), folded.chars[..size], length => {
        total += length
      })

      if total > max_chars { fail :too_large }
    }
  }
}

// Texts are gathered until they have this many characters. One is too short to pay for a call of
// `keep` and its vector loops, and this many take 8 KB, so they're still in the nearest cache.
const keep_size = 2048

fn fold_batch(job: Job, spacing: Spacing) -> Batch {
  var units = List<u16>(), counts = List.filled(first_symbol, u32(0)), wide_counts = Map<u32, Int>()
  var folded = Folded { chars: [], origins: [] }, texts = List<u32>(), totals = LengthTotals {}
  units.reserve(job.phrases.sum(phrase => phrase.size + 1))
  for i, phrase in job.phrases {
    size = folding.fold_onto(edit folded, 0, phrase, spacing, false)
    if size == 0 { return Batch { units: [], counts: [], totals, blank: i } }
    forms.add_texts(edit texts, job.kind, job.placement(i), folded.chars[..size], length => {
      totals.add(LengthTotals.of(length))
    })

    if texts.size >= keep_size or i == job.phrases.size - 1 {
      keep(texts, edit units, edit counts, edit wide_counts)
      texts.clear()
    }
  }

  counts[..first_symbol].fill(0)
  wide = wide_counts.map((char, count) => CharCount { char, count })
  Batch { units, counts: in_use(counts) + wide, totals, blank: none }
}

// Counts the characters, and adds them to the units.
simd fn keep(
  chars: [u32],
  edit units: List<u16>,
  edit counts: List<u32>,
  edit wide_counts: Map<u32, Int>,
) {
  highest = chars.max() else 0
  if highest <= 0xffff {
    counts.grow_to(Int(highest) + 1, 0)
    for char in chars { counts[char] += 1 }
    for char in chars { units.push(u16.wrap(char)) }
    return
  }

  for char in chars {
    if char > 0xffff {
      wide_counts.increment(char)
      units.push(u16(wide_unit + (char >> 16)))
    } else {
      counts.grow_to(Int(char) + 1, 0)
      counts[char] += 1
    }

    units.push(u16.wrap(char))
  }
}

// Most of the counts are zeros, which are passed over a vector at a time.
simd fn in_use(counts: [u32]) -> List<CharCount> {
  var used = List<CharCount>()
  for first in 0..counts.size by 256 {
    near = counts[first..].first_items(256)
    if near.max() == 0 { continue }
    for i, count in near {
      if count > 0 { used.push(CharCount { char: u32(first + i), count }) }
    }
  }

  used
}

// The tags keep their own numbers, which are control characters and so are in no folded text.
fn commonest_first(batches: [Batch]) -> List<u32> {
  var counts = Map<u32, Int>()
  for batch in batches {
    for each in batch.counts { counts.get_or_insert(each.char, 0) += each.count }
  }

  var used = counts.entry_list()
  used.sort_by_int(each => -each.value)
  List.filled_by(first_symbol, tag => u32(tag)) + used.map(each => each.key)
}

// Each character's spelling. A tag's includes the zero after it.
type Spellings { narrow: List<Spelling>, wide: Map<u32, Spelling> }

fn Spellings.new(chars: [u32], code: Code) -> Spellings {
  var narrow = List<Spelling>(), wide = Map<u32, Spelling>()
  for symbol, char in chars {
    if char > 0xffff {
      wide[char] = code.spell(symbol)
    } else {
      narrow.grow_to(Int(char) + 1, Spelling { bytes: 0, size: 0 })
      narrow[char] = code.spell(symbol)
    }
  }

  for tag in blocked_tag..first_symbol { narrow[tag].size = 2 }
  Spellings { narrow, wide }
}

fn Spellings.of(self, char: u32) -> Spelling {
  @narrow.get(char) else @wide.get(char) else panic("every character was counted")
}

fn spell(units: [u16], spellings: Spellings, edit text: [u8]) {
  var from: Size = 0, to: Size = 0
  while from < units.size {
    unit = units[from]
    spelling = if wide_unit <= unit <= wide_unit + 16 {
      from += 1
      spellings.of((u32(unit - wide_unit) << 16) | units[from])
    } else {
      spellings.narrow[unit]
    }

    text.store_le32(to, spelling.bytes)
    from += 1
    to += spelling.size
  }
}
