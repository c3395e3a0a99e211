// Measures how closely commit subjects match, word by word.
import unicode
import extra/fuzzy

const backport_labels: List<Text> = ["backport:", "upstream:", "fromgit:", "fromlist:"]
const separators = ascii_set_where(c => c < 128 and not c.is_letter() and not c.is_digit())

// Comparing two subjects takes time and memory that grow as the product of their lengths.
const max_compared_bytes = 500

// Returns the subject in lower case, without what backporting adds: "[1.2]" or "BACKPORT:" in
// front, and "(#123)" behind.
pub fn untagged(subject: Str) -> Text {
  lower = unicode.lower(subject)
  var rest = lower.trim()
  while (without_tag(rest) else without_number(rest)) is some(shorter) and not shorter.is_blank() {
    rest = shorter.trim()
  }

  rest
}

// A number at the end isn't a sign of a backport, since originals have them too.
pub fn is_tagged(subject: Str) -> Bool { without_tag(subject.lower_ascii().trim()) is not none }

fn without_tag(subject: Str) -> Str? {
  if subject.starts_with("[") and subject.cut(']') is (_, some(after)) { return after }
  for label in backport_labels {
    if subject.strip_prefix(label) is some(after) { return after }
  }

  none
}

fn without_number(subject: Str) -> Str? {
  (before, number) = (try subject.strip_suffix(")")).cut_last('(')
  _ = try (try (try number).strip_prefix("#")).parse_digits(10)
  before
}

// How alike two words or subjects are. Only the same words score `perfect`.
pub const perfect = 1000

// Each subject is a list of positions in `words`, so that a pair of words is only compared once.
pub type Subjects {
  words: Map<Text, Word> = Map(),
  subjects: List<List<Size>> = [],
  titles: List<Size> = [],  // a number that's shared by subjects that only differ in tags or case
}

type Word { query: fuzzy.Query, own_score: Int? }

pub fn Subjects.of(texts: [Str]) -> Subjects {
  var all = Subjects {}, title_numbers = Map<Text, Size>()
  for text in texts {
    title = untagged(text)
    all.titles.push(title_numbers.get_or_insert(title, all.titles.size))

    var positions = List<Size>()
    for word in title.first_bytes(max_compared_bytes).split_in(separators) {
      if not word.is_empty() { positions.push_unique(all.position_of(word)) }
    }

    all.subjects.push(positions)
  }

  all
}

// Returns true if the two subjects only differ in their tags or case.
pub fn Subjects.are_same(self, a: Size, b: Size) -> Bool { @titles[a] == @titles[b] }

fn Subjects.position_of(edit self, word: Str) -> Size {
  if @words.position(word) is some(position) { return position }
  query = fuzzy.query(word)
  @words[word] = Word { query, own_score: query.score(word) }
  @words.size - 1
}

// A fuzzy match finds a short word's letters in many long words, so the lengths count too.
fn Subjects.word_likeness(self, a: Size, b: Size) -> Int {
  if a == b { return perfect }
  (short, long) = if @words.key_at(a).size <= @words.key_at(b).size { (a, b) } else { (b, a) }
  short_size = @words.key_at(short).size
  long_size = @words.key_at(long).size
  if 2 * short_size < long_size { return 0 }
  word = @words.value_at(short)
  score = word.query.score(@words.key_at(long)) else return 0
  own_score = word.own_score else return 0
  if score <= 0 or own_score <= 0 { return 0 }
  (perfect - 1) * min(score, own_score) / own_score * short_size / long_size
}

// Returns how closely each subject matches the one at `index`: the share of the letters in both
// that belong to words with a match in the other.
pub fn Subjects.likeness_to(self, index: Size) -> List<Int> {
  wanted = @subjects[index]

  // For each word in the log, the wanted words that it resembles, and how much.
  var matches = List.filled(@words.size, List<(Size, Int)>())
  for slot, word in wanted {
    for other in 0..@words.size {
      likeness = @word_likeness(word, other)
      if likeness > 0 { matches[other].push((slot, likeness)) }
    }
  }

  sizes = @words.map((word, _) => word.size)
  wanted_letters = wanted.sum(word => sizes[word])
  var result = List<Int>(), best = List.filled(wanted.size, 0)
  for other, subject in @subjects {
    // The same subject is a perfect match even if it has no words.
    if @are_same(index, other) {
      result.push(perfect)
      continue
    }

    var matched = 0, letters = wanted_letters
    for edit likeness in best { likeness = 0 }
    for word in subject {
      var closest = 0
      for (slot, likeness) in matches[word] {
        closest = max(closest, likeness)
        best[slot] = max(best[slot], likeness)
      }

      matched += closest * sizes[word]
      letters += sizes[word]
    }

    for slot, word in wanted { matched += best[slot] * sizes[word] }
    result.push(if letters == 0 { 0 } else { matched / letters })
  }

  result
}
