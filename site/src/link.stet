// Puts the code of a tune or a set in a link, and finds it again in what follows the "#".
import browser
import ./puzzle { Puzzle }
import ./seal { is_changed_at, is_cut }
import ./set_link { SetLink }

// The code goes in the fragment, which a browser never sends to a server.
pub fn link_to(code: Str) -> Text { "{window.location.origin}{window.location.pathname}#{code}" }

// A link that ends a sentence often has these stuck to it.
const punctuation = ascii_set(".,;:!?)")

pub fn code_in(fragment: Str) -> Str { fragment.trim_end_chars(punctuation) }

spec fn opens(code: Str) -> Bool {
  Puzzle.from_code(code) is not none or SetLink.from_code(code) is not none
}

// Whether `fragment` is `code` and then any run of punctuation, or none.
spec fn is_punctuated(fragment: Str, code: Str) -> Bool {
  code.size <= fragment.size
    and fragment.bytes[..code.size] == code.bytes
    and every at in code.size..fragment.size {
      fragment[at] is '.' | ',' | ';' | ':' | '!' | '?' | ')'
    }
}

// Any code that opens is the same link with punctuation after it, and loses nothing of its own.
pub proof fn is_the_same_link(fragment: Str, code: Str) {
  require opens(code) and is_punctuated(fragment, code)
  claim code_in(fragment) == code
}

// Nothing else is ignored.
pub proof fn drops_only_punctuation(fragment: Str) {
  claim is_punctuated(fragment, code_in(fragment))
}

// A set's link that's cut short, or has one wrong character, never opens, even in a sentence.
pub proof fn is_refused_when_damaged(link: SetLink, damaged: Str, at: Size, fragment: Str) {
  require is_cut(damaged, link.code()) or is_changed_at(damaged, link.code(), at)
  require is_punctuated(fragment, damaged)
  claim not opens(code_in(fragment))

  set_link.is_refused_when_damaged(link, code_in(fragment), at)
}
