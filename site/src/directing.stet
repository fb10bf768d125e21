// Moves the pieces that are in a scene to their marks, and tells them how to feel.
import ./faces { Mood }
import ./figures { radius }
import ./pieces { Id }
import ./shelves { Shelves }
import ./staging { Actor, Layout, Point, actor_of, standing }
import ./story { Beat, Scene }

// A lid can stand on the side of a tub that's nearer the cupboard's middle, or its wall.
type Mark = usual | inside_of(tub: Id) | outside_of(tub: Id)

type Role { id: Id, mood: Mood, mark: Mark, has_suitcase: Bool }

fn role(id: Id, mood: Mood, mark: Mark = :usual, has_suitcase: Bool = false) -> Role {
  Role { id, mood, mark, has_suitcase }
}

fn roles(scene: Scene) -> List<Role> {
  match scene {
    :arrives(newcomer) => [role(newcomer, :happy, has_suitcase: true)]
    :refuses(tub, lid, partner) => [
      role(tub, :haughty),
      role(partner, :haughty),
      role(lid, :lonely, :inside_of(tub)),
    ]
    :proposes(lid, tub) => [role(tub, :shocked), role(lid, :smitten, :inside_of(tub))]
    :trades_up(tub, jilted, lid) => [
      role(tub, :haughty),
      role(lid, :happy, :inside_of(tub)),
      role(jilted, :shocked, :outside_of(tub)),
    ]
    :turns_heads(tub, _, admirers) =>
      admirers.map(lid => role(lid, :smitten)) + [role(tub, :hopeful)]
    :walks_out(lid, jilted, _) => [
      role(jilted, :shocked),
      role(lid, :haughty, :inside_of(jilted), has_suitcase: true),
    ]
    :pairs(lid, tub, none) => [role(lid, :smitten), role(tub, :smitten)]
    :pairs(lid, tub, some(jilted)) => [
      role(lid, :smitten),
      role(tub, :smitten),
      role(jilted, :weeping, has_suitcase: true),
    ]
    :stays_single(loner) => [role(loner, :lonely)]
  }
}

pub fn direct(take placed: List<Actor>, beat: Beat, layout: Layout) -> List<Actor> {
  parts = roles(beat.scene)
  usual = copy placed
  for edit actor in placed {
    partner = beat.shelves.partners[actor.id]
    actor.is_in_shadow = not parts.any(it => it.id == actor.id or it.id == partner)
    part = parts.first_where(it => it.id == actor.id) else continue
    actor.mood = part.mood
    actor.has_suitcase = part.has_suitcase
    if spot_for(part, usual, beat.shelves, layout) is some(spot) {
      actor.at = spot
      actor.is_squeezed_in = false
    }
  }

  placed
}

// This is none if the lid should stay in its usual place, as it does if the wall is in the way.
fn spot_for(lid: Role, placed: [Actor], shelves: Shelves, layout: Layout) -> Point? {
  (tub, side) = match lid.mark {
    :usual => return none
    :inside_of(id) => (id, 1.0)
    :outside_of(id) => (id, -1.0)
  }

  base = actor_of(placed, tub).at
  inward = layout.inward(base.x)
  own_radius = radius(shelves.piece(lid.id).size)
  x = base.x + side * inward * max(100.0, own_radius + radius(shelves.piece(tub).size) + 12.0)
  if not (own_radius <= x <= layout.width - own_radius) { return none }
  standing(shelves, lid.id, Point { x, y: base.y })
}
