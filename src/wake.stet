// The wake words with which a request may begin.
import ./words { Word }

pub type WakeWords { pub readonly listed: Set<List<Word>> = Set(), most_words: Size = 0 }
  claim every said in @listed { 0 < said.size <= @most_words }

pub fn WakeWords.new() -> WakeWords { WakeWords {} }

pub fn WakeWords.add(edit self, take said: List<Word>) {
  proved require not said.is_empty()

  @most_words = max(@most_words, said.size)
  @listed.put(said)
}
