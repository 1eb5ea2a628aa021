// Keeps a seed's gags the same, whatever a shop chooses.
//
// A chase draws its details, such as the tilt of the duck's stars, from one run of random numbers.
// How many of them some actions use depends on the shapes of the name and the motto. Left at that,
// a choice of lines, lettering or motto would shift the numbers, and so change every later gag.
//
// So the chase is first rehearsed as if the shop had chosen nothing. Each of those actions ends at
// a checkpoint, where the rehearsal saves its generator, and the real chase carries on from that.
//
// A new gag needs a checkpoint if a choice can change how many numbers it draws, as when it picks
// among the letters or does something for each. It needs none if it always draws the same amount.
part of story

// A chase passes each of these just once. Passing one again would repeat the numbers after it.
type Checkpoint =
  | name_outlined
  | motto_cut
  | field_cleared
  | hiding_places_picked
  | sky_cleared
  | reflection_cut
  | shade_cleared
  | pond_drained(is_left_half: Bool)

// The generator as it was at each checkpoint.
type Luck = Map<Checkpoint, Rng>

// Carries on from the generator that was saved at this checkpoint. A rehearsal is the first to get
// there, and so saves its own.
fn Story.keep_luck(edit self, checkpoint: Checkpoint) {
  @rng = @luck.get_or_insert(checkpoint, @rng)
}

// Returns none if `plan` has the very shapes that would be rehearsed. Such a chase is its own
// rehearsal, which saves half of the work.
fn rehearse(name: Str, seed: u64, plan: Design) -> Luck? {
  var rng = random.new(seed)
  seeds = design.picks(edit rng)
  unchosen = design.around(set_for_rehearsal(name, seeds.style), seeds, edit rng)
  if (Design { ..unchosen, colors: plan.colors }) == plan { return none }
  perform(unchosen, rng).luck
}

// A `|` is a choice too, so the name is rehearsed without any, and with rough breaks. If it's too
// long like that, it gets a real sign's breaks, and failing those, the ones that were typed.
fn set_for_rehearsal(name: Str, seeds_style: Style) -> Lettering {
  whole = lettering.unbroken(name)
  if set_roughly(whole, seeds_style) is some(set) { return set }
  design.set_name(whole, seeds_style) catch Unreadable(:too_long) {
    design.set_name(name, seeds_style)
  }
}

// Sets a name by rough rules, or returns none if it's too long in every style. No sign shows these
// lines, but shops have pictures whose gags came from them, so the rules mustn't change.
fn set_roughly(name: Str, seeds_style: Style) -> Lettering? {
  for typeface in design.typefaces_to_try(seeds_style) {
    var sorts = lettering.set_on_one_line(name, typeface.style), follows_space = true
    for edit sort in sorts {
      // A word ends after any dash that doesn't start it, and no other mark is special.
      if sort.seam is not :space {
        sort.seam = if sort.glyph.is_dash() and not follows_space { :word_end } else { :inner }
      }

      follows_space = sort.seam is :space
    }

    return lettering.fit_wrapped(sorts, design.name_area) catch :too_long { continue }
  }

  none
}
