import ./samples { Sample, sketch }
import ./spans { Span }
import ./support { Entry }

const few_trials = Resampling { count: 5, seed: 1 }

// Each sequence's names, and then each unplaced grave with its reason.
fn outline(finds: Str, relations: Str = "", min_finds: Int = 0) -> Text {
  found = Survey { ..sketch(finds, relations), min_finds }
  seriation = seriate(found, few_trials)
  sequences = seriation.sequences.map(sequence => {
    sequence.entries.map(entry => found.graves[entry.grave].name).join("")
  })

  unplaced = seriation.unplaced.map(entry => "{found.graves[entry.grave].name}={entry.reason.name}")
  (sequences + unplaced).join(" ")
}

const chain = "C:a A:ab E:bc B:cd D:d"

test "graves are ordered by their styles" { expect outline(chain) == "CAEBD" }
test "a relation says which end is earlier" { expect outline(chain, "B<E") == "DBEAC" }
test "a relation overrules the styles" { expect outline(chain, "C<D B<E") == "CABED" }
test "relations alone make a sequence" { expect outline("A: B: C:x", "C<A B<C") == "BCA" }
test "an empty survey has nothing in it" { expect outline("") == "" }

test "a hoard of a unique style doesn't move its grave" {
  expect outline("{chain} E:zzzzzzzzzzzzzzzzzzzz") == "CAEBD"
}

// The names of P to T, in the order that they have in a sequence with a larger cluster.
fn second_cluster(first: Str, relations: Str) -> Text {
  names = outline("{first} P:p Q:pq R:qr S:rs T:s", relations)
  names.chars.filter(name => name >= 'P').map(name => "{name}").join("")
}

const seven = "A:a B:ab C:bc D:cd E:de F:ef G:f"

test "a second cluster keeps its order when relations turn it about one grave" {
  expect second_cluster(seven, "A<G P<D D<T") == "PQRST"
  expect second_cluster(seven, "A<G T<D D<P") == "TSRQP"
}

test "and when it lies between two graves whose styles run against a relation" {
  expect second_cluster(seven, "A<G D<P P<T T<C") == "PQRST"
}

test "unlinked groups get sequences of their own" {
  expect outline("{chain} X:x Y:x Z:z W:") == "CAEBD XY W=no_finds Z=unshared"
}

test "graves in a contradiction are unplaced, and the rest are still ordered" {
  expect outline(chain, "A<E E<A") == "CBD A=contradicted E=contradicted"
  expect outline("A:x B:x", "A<A") == "A=contradicted B=cut_off"
}

test "sound relations hold through a disputed grave" {
  expect outline(chain, "D<E E<E E<C") == "DBAC E=contradicted"
  expect seriate(sketch("A: B: C:", "C<B B<B B<A"), few_trials).sequences[0].gaps == [:known]
}

// Each letter is 50 finds, so a minimum of 100 leaves out the graves with under two letters.
const rich_chain = "C:aa A:ab E:bc B:cd D:dd"

test "a grave with just the minimum stays, whether or not its styles are shared" {
  expect outline("{rich_chain} L:c M:cz", "C<D", min_finds: 100).ends_with("BD L=left_out")
  expect outline("A:ab B:abb C:abbb", min_finds: 101) == "BC A=left_out"
}

test "relations hold through left-out graves, even against the styles" {
  expect outline("{rich_chain} L:a M:", "D<L L<M M<C", 100) == "DBEAC L=left_out M=left_out"
  expect outline("{rich_chain} L:a", "C<D B<L L<E", 100) == "CABED L=left_out"
  expect outline("A:aa B:bb L:a", "B<L L<A", 100) == "BA L=left_out"
}

test "a left-out grave on a circle is listed once, and its finds link nothing" {
  expect outline("A:aa B:bb L:ab", "L<L") == "AB L=contradicted"
  expect outline("A:aaa B:aaa C:bbb D:bbb L:ab", "L<L", 101) == "AB CD L=left_out"
}

test "a grave that's alone is told what it's linked to" {
  (relations, reason) = each(
    ("", "lost_styles"),
    ("L<L", "lost_styles"),
    ("A<L", "lost_links"),
    ("A<D D<D", "cut_off"),
    ("A<L L<L", "cut_off"),
    ("A<L L<D D<D", "lost_or_cut_off"),
  )

  expect outline("A:ab D:dd L:a", relations, 100).starts_with("A={reason} ")
}

fn bare_sequence(graves: [Size]) -> Sequence {
  entries = graves.map(grave => Entry { grave, range: Span.whole(1) })
  Sequence { entries, gaps: [], direction: :unknown }
}

fn by_hand(sequences: [List<Size>], unplaced: [Size]) -> Seriation {
  Seriation {
    sequences: sequences.map(graves => bare_sequence(graves)),
    unplaced: unplaced.map(grave => Unplaced { grave, reason: :no_finds }),
    contradictions: [],
  }
}

test "the final check refuses a lost or repeated grave, and a broken relation" {
  found = sketch("A: B: C:", "A<B")
  expect is_sound(found, by_hand([[0, 1]], [2]))
  expect not is_sound(found, by_hand([[0, 1]], []))
  expect not is_sound(found, by_hand([[0, 1]], [1]))
  expect not is_sound(found, by_hand([[0, 1, 2]], [2]))
  expect not is_sound(found, by_hand([[1, 0]], [2]))
  expect not is_sound(found, by_hand([[0], [2, 1]], []))
}

test "any survey gets a sound result" (sample: Sample) {
  found = sample.survey()
  expect is_sound(found, seriate(found, few_trials))
}
