// The wake words with which a request may begin.
import ./words { Word }

pub type WakeWords {
  pub readonly listed: Set<List<Word>> = Set(),
  pub readonly most_words: Size = 0,
}
  claim every said in @listed { 0 < said.size <= @most_words }

pub fn WakeWords.new() -> WakeWords { WakeWords {} }

pub fn WakeWords.add(edit self, take said: List<Word>) {
  proved require not said.is_empty()
  claim every other: List<Word> {
    @listed.has(other) == ((old @listed).has(other) or other == old said)
  }

  @most_words = max(@most_words, said.size)
  @listed.put(said)
}

// May this many of the request's first words be passed over? They have to be one whole wake word,
// unless there are none.
pub spec fn WakeWords.may_pass(self, request: [Word], count: Int) -> Bool {
  count == 0 or (0 < count <= request.size and @listed.has(request[..count]))
}

pub fn WakeWords.can_pass(self, request: [Word], count: Size) -> Bool {
  claim result == @may_pass(request, count)

  count == 0 or (count <= request.size and @listed.has(request[..count]))
}
