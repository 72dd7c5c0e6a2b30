// The condition of one beam. Only the functions here can change its steel or its surface.
import ./crews { Activity, Crew, Job, Order }
import ./promises {
  keeps_coat_rules, keeps_painter_rules, keeps_rust_rules, keeps_steel_rules, keeps_surface_rules,
}
import ./surface { Surface, paint_life }
import ./weather { Weather }

// Steel is counted in hundredths of a percent of a new beam's.
pub const full_steel = 10_000
pub type Steel = Int where 0 <= it <= full_steel

// Riveters rig for the first hour. Then they cut the old beam out, and it's missing for the rest.
pub const replacement_hours = 5

pub const touch_up_hours = 3

pub type Beam { pub readonly steel: Steel, pub readonly surface: Surface, pub readonly job: Job? }
  // A beam that has been cut out has no steel.
  claim if @job is some(job) and job.order == :replace and job.hours_worked > 0 {
    @steel == 0 and job.hours_worked < 5
  }

pub fn Beam.new(steel: Steel, surface: Surface) -> Beam { Beam { steel, surface, job: none } }

// What the beam can bear now, given what it could when it was new.
pub fn Beam.strength(self, when_new: Int) -> Int { when_new * @steel / full_steel }

pub fn Beam.steel_percent(self) -> Int { @steel * 100 / full_steel }

// The percent of a new beam's steel that this one loses in a fair day.
pub fn Beam.daily_loss(self, exposure: u8) -> F64 {
  F64(min(@steel, Int(@surface.loss(exposure)) * 24) * 100) / F64(full_steel)
}

pub fn Beam.crew(self) -> Crew? { @job?.crew }

// A crew is on a beam either for a coat that it took from the work list, or for an order by hand.
pub fn Beam.has_list_work(self) -> Bool { @job is some(job) and job.is_from_list }

pub fn Beam.has_order(self) -> Bool { @job is some(job) and not job.is_from_list }

pub fn Beam.is_being_replaced(self) -> Bool { @job is some(job) and job.order == :replace }

pub fn Beam.is_cut_out(self) -> Bool {
  @job is some(job) and job.order == :replace and job.hours_worked > 0
}

pub fn Beam.activity(self, weather: Weather) -> Activity? {
  job = try @job
  if job.order == :replace {
    return if @is_cut_out() { :riveting } else { :rigging }
  }

  if job.order == :touch_up {
    return if weather == :shower { :sheltering } else { :touching_up }
  }

  match @surface.next_coat() {
    none => :waiting
    some(:scrape) => :scraping
    some(_) if weather == :shower => :sheltering
    some(:prime) => :priming
    some(:paint) => :painting
  }
}

// Whether this order makes sense for a surface.
pub fn suits(order: Order, surface: Surface) -> Bool {
  claim result == match order {
    :scrape => surface is :rusty | :mill_scale
    :prime => surface is :bare(_)
    :paint => surface is :primed(_)
    :all_coats => surface is not :wet_paint(_) | :painted(_)
    :replace => true
    :touch_up => surface is :painted(_)
  }

  match order {
    :scrape | :prime | :paint => order.coat == surface.next_coat()
    :all_coats => not surface.has_paint()
    :replace => true
    :touch_up => surface.has_dry_paint()
  }
}

pub fn Beam.assign(edit self, crew: Crew, order: Order, is_from_list: Bool = false) {
  @job = Job { crew, order, is_from_list }
}

pub fn Beam.dismiss(edit self) { @job = none }

pub fn spray(exposure: u8, weather: Weather) -> u16 { u16(exposure) * u16(weather.spray) }

// The beam after an hour of weather, and of work if it has a crew.
pub fn Beam.after_hour(self, exposure: u8, weather: Weather) -> Beam {
  claim keeps_steel_rules(self, result)
  claim keeps_coat_rules(self, result)
  claim keeps_surface_rules(self, result, exposure, weather)
  claim keeps_rust_rules(self, result, exposure, weather)
  claim keeps_painter_rules(self, result, weather)

  // No crew turns up unasked or changes its order.
  claim if result.job is some(job) { @job?.crew == job.crew and @job?.order == job.order }

  // Riveters leave only when the beam is as strong as new.
  claim if @is_being_replaced() and not result.is_being_replaced() { result.steel == full_steel }

  salt = spray(exposure, weather)
  weathered = Beam {
    steel: max(0, @steel - @surface.loss(salt)),
    surface: @surface.weathered(salt, weather == :shower),
    job: @job,
  }

  job = @job else return weathered
  if job.order == :replace { return after_riveting(job) }

  var worked = if job.order == :touch_up {
    after_touching_up(weathered, @surface, job, weather)
  } else {
    after_coating(weathered, @surface, job, weather)
  }

  if not suits(job.order, worked.surface) { worked.dismiss() }
  worked
}

fn after_riveting(job: Job) -> Beam {
  hours_worked = job.hours_worked + 1
  if hours_worked >= replacement_hours { return Beam(full_steel, :mill_scale) }

  Beam { steel: 0, surface: :mill_scale, job: Job { ..job, hours_worked } }
}

// Painters go by the surface that they `found` at the start of the hour. They can scrape in a
// shower, but they wait for it to pass before they open a tin.
fn after_coating(beam: Beam, found: Surface, job: Job, weather: Weather) -> Beam {
  proved require job.order != :replace

  coat = found.next_coat() else return beam
  if not suits(job.order, found) or (coat != :scrape and weather == :shower) { return beam }

  hours_worked = job.hours_worked + 1
  if hours_worked < coat.hours { return Beam { ..beam, job: Job { ..job, hours_worked } } }

  Beam { ..beam, surface: found.coated(coat), job: Job { ..job, hours_worked: 0 } }
}

// Here too they go by what they `found`, so paint that lasts into their final hour is saved.
fn after_touching_up(beam: Beam, found: Surface, job: Job, weather: Weather) -> Beam {
  proved require job.order == :touch_up

  if not found.has_dry_paint() or weather == :shower { return beam }

  hours_worked = job.hours_worked + 1
  if hours_worked < touch_up_hours { return Beam { ..beam, job: Job { ..job, hours_worked } } }

  Beam(beam.steel, :painted(paint_life))
}
