// A file or the browser's copy may have names that typing would refuse. A team can't correct what
// it can't open, so those are mended as they're read.
import ./diagram { Factor }
import ./names { tidy, visible_key, without_unseen }

// Whether this factor's name can be seen, and no earlier one looks like it.
spec fn is_first(factors: [Factor], at: Int) -> Bool {
  require 0 <= at < factors.size

  key = visible_key(factors[at].name)
  key != "" and every earlier in 0..at { visible_key(factors[earlier].name) != key }
}

// Whether these are the same factors, with new names for just those that need one.
pub spec fn is_mended(mended: [Factor], factors: [Factor]) -> Bool {
  mended.size == factors.size and every at, factor in factors {
    mended[at] == Factor { ..factor, name: mended[at].name }
      and (mended[at].name == factor.name) == is_first(factors, at)
  }
}

// Numbers each factor whose name looks blank, or like an earlier one.
pub fn with_names_mended(factors: [Factor]) -> List<Factor> {
  claim is_mended(result, factors)
  claim every factor in result { visible_key(factor.name) != "" }
  claim every j in 0..result.size {
    every i in 0..j { visible_key(result[i].name) != visible_key(result[j].name) }
  }

  keys = factors.map(factor => visible_key(factor.name))
  var mended = List<Factor>(), taken = Set.of(keys + [""]), seen = Set<Text>()
  for at, factor in factors {
    invariant mended.size == at and taken.has("") and every key in keys { taken.has(key) }
    invariant every key: Text { key == "" or seen.has(key) == keys[..at].has(key) }

    // A numbered name is like none that was read, so a later one that stays can't clash with it.
    invariant every i in 0..at {
      if is_first(factors, i) {
        mended[i] == factors[i]
      } else {
        mended[i] == Factor { ..factors[i], name: mended[i].name }
          and not keys.has(visible_key(mended[i].name))
      }
    }

    invariant every done in mended {
      visible_key(done.name) != "" and taken.has(visible_key(done.name))
    }

    prove is_first(factors, at) == (keys[at] != "" and not keys[..at].has(keys[at]))
    if keys[at] != "" and seen.add(keys[at]) {
      mended.push(factor)
    } else {
      stem = if keys[at] == "" { "Factor" } else { tidy(without_unseen(tidy(factor.name))) }
      mended.push(Factor { ..factor, name: numbered(stem, at + 1, edit taken) })
    }
  }

  mended
}

// Takes the first free name, counting from this number.
fn numbered(stem: Str, first: Int, edit taken: Set<Text>) -> Text {
  claim not (old taken).has(visible_key(result))
  claim every key: Text {
    taken.has(key) == ((old taken).has(key) or key == visible_key(result))
  }

  var number = first
  while taken.has(visible_key("{stem} {number}")) { number += 1 }
  _ = taken.add(visible_key("{stem} {number}"))
  "{stem} {number}"
}
