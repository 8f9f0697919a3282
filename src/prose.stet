// English that's being put together, with what the sentence around it has to know about it.

// The first words that matter. What opens with "between" takes "roughly" in place of "around", and
// what opens with "to" has parts once it follows anything.
internal type Opening = between | to | other

// Prose has parts if there's a comma or a "to" inside it.
internal data Prose { text: Text, opening: Opening = :other, has_parts: Bool = false }

// The package's own words. Those that are passed to this, or as a Str to a method below, have no
// parts and no special opening.
internal fn plain(take text: Text) -> Prose { Prose { text } }

// A name that's spelled with a caller's definition, which could be "mid to late" or "between
// terms". Only here do the words themselves have to be looked at.
internal fn defined(take text: Text) -> Prose {
  opening = Opening.from_name(text.cut(' ').0) else :other
  spaced = "{text} "
  Prose { has_parts: spaced.contains(", ") or spaced.contains(" to "), opening, text }
}

internal fn between(first: Prose, last: Prose) -> Prose {
  Prose { ..first.after("between ").then(" and ", last), opening: :between }
}

internal fn range(first: Str, last: Str) -> Prose {
  Prose { text: "{first} to {last}", has_parts: true }
}

// Joins the items with a separator that has a comma in it.
internal fn listed(items: [Prose], separator: Str) -> Prose {
  var list = copy items[0]
  for item in items[1..] {
    // A comma cuts a lone first word off from what follows.
    if not list.text.has(' ') { list.opening = :other }
    list = Prose { ..list.then(separator, item), has_parts: true }
  }

  list
}

internal fn either(choices: [Prose]) -> Prose {
  last = choices.size - 1
  if last == 0 { choices[0] } else { listed(choices[..last], ", ").then(" or ", choices[last]) }
}

// The link has its own spaces, as the words do that go before or after.
internal fn Prose.then(take self, link: Str, next: Prose) -> Prose {
  @text.add(link)
  @text.add(next.text)
  @has_parts = @has_parts or next.has_parts or next.opening == :to
  self
}

internal fn Prose.after(self, words: Str) -> Prose {
  Prose { text: "{words}{@text}", has_parts: @has_parts or @opening == :to }
}

internal fn Prose.before(take self, words: Str) -> Prose {
  @text.add(words)
  self
}
