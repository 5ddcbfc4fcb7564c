// The stream as trout find it: what stands in it, how the water runs, and who rests where.
import shading { Vec2, random }
import ../rules/drift { Drift }
import ../rules/tenancy { Tenancy }
import ./channel
import ./current { Current }
import ./lies { Lie }
import ./obstacles { Kind, Obstacle }
import ./traces { Traces }

pub type Setting = behind_boot | behind_stone | by_bank | midstream

// `revision` counts the changes to the current, so that whatever is worked out from it can tell
// when it's out of date. `surveyed` is the revision that the lies were found for.
pub type Habitat {
  pub readonly obstacles: List<Obstacle>,
  pub readonly current: Current,
  pub readonly level: F32 = 1,
  pub readonly revision: Int = 0,
  pub readonly lies: List<Lie> = [],
  pub tenancy: Tenancy = Tenancy(),
  surveyed: Int? = none,
  next_lie: Int = 0,
  next_obstacle: Int,
}
  // These are the places that trout swim to, so they have to be as far apart as the tenancy's.
  claim lies.are_spaced(@lies)

pub fn Habitat.new(take standing: List<Obstacle>) -> Habitat {
  next_obstacle = (standing.map(obstacle => obstacle.id).max() else -1) + 1
  var habitat = Habitat { current: Current(standing), obstacles: standing, next_obstacle }
  habitat.survey()
  habitat
}

pub fn Habitat.lie(self, id: Int) -> Lie? { @lies.first_where(lie => lie.id == id) }

pub fn Habitat.home_of(self, trout: Int) -> Lie? { @lie(try @tenancy.homes.get(trout)) }

// What has become of a lie. One that went with the current and came back has a new id.
pub fn Habitat.find_again(self, earlier: Lie) -> Lie? {
  // It's the one with the same id if there is one, and otherwise one within 38 cm if there is.
  claim if @lies.any(lie => lie.id == earlier.id) {
    result?.id == earlier.id
  } else if result is some(found) {
    (found.at - earlier.at).length() < 38
  } else {
    not @lies.any(lie => (lie.at - earlier.at).length() < 38)
  }

  @lie(earlier.id) else lies.lie_at(@lies, earlier.at)
}

pub fn Habitat.setting_of(self, at: Vec2) -> Setting {
  shelters = @obstacles.filter(obstacle => current.is_in_wake(obstacle, at))
  if shelters.max_by(obstacle => obstacle.at.x) is some(nearest) {
    return if nearest.kind == :boot { :behind_boot } else { :behind_stone }
  }

  if channel.to_bank(at) < 55 { :by_bank } else { :midstream }
}

pub fn Habitat.obstacle_at(self, at: Vec2) -> Obstacle? { obstacles.topmost_at(@obstacles, at) }

pub fn Habitat.move_obstacle(edit self, id: Int, to: Vec2) {
  for edit obstacle in @obstacles {
    if obstacle.id == id { obstacle.move_to(to) }
  }

  @reflow()
}

// Returns its id, or none if the stream already holds as many as it can.
pub fn Habitat.drop_obstacle(edit self, kind: Kind, at: Vec2) -> Int? {
  if @obstacles.size >= obstacles.most { return none }
  id = @next_obstacle
  @next_obstacle += 1
  radius = if kind == :boot { obstacles.boot_radius } else { 18 + random(id) * 8 }
  @obstacles.push(Obstacle { id, kind, at, radius, height: 1 })
  @move_obstacle(id, at)
  id
}

pub fn Habitat.let_fall(edit self, edit traces: Traces, seconds: F32) {
  for edit obstacle in @obstacles {
    if obstacle.height == 0 { continue }
    obstacle.height = max(obstacle.height - seconds * 4, 0)
    if obstacle.height > 0 { continue }
    traces.splash(obstacle.at, obstacle.radius * 4.5)
    traces.splash(obstacle.at, obstacle.radius * 2.4)
  }
}

pub fn Habitat.remove_obstacle(edit self, id: Int) {
  @obstacles.retain(obstacle => obstacle.id != id)
  @reflow()
}

pub fn Habitat.set_level(edit self, level: F32) {
  if level == @level { return }
  @level = level
  @reflow()
}

fn Habitat.reflow(edit self) {
  @current = Current(@obstacles, level: @level)
  @revision += 1
}

// Whether the lies were found for the current as it is now.
pub fn Habitat.is_surveyed(self) -> Bool { @surveyed == @revision }

// This is too much work for every step, and a few times a second is enough.
pub fn Habitat.review(edit self, drift: Drift, seconds: F32) {
  @survey()
  for edit lie in @lies { lie.watch(drift, @current, seconds) }
}

// Finds the lies again, if the current has changed.
pub fn Habitat.survey(edit self) {
  claim @is_surveyed()

  if @is_surveyed() { return }
  @lies = lies.survey(@current, @obstacles, @lies, edit @next_lie)
  @tenancy.replace_lies(@lies.map(lie => (lie.id, lie.spot())))
  @surveyed = @revision
}
