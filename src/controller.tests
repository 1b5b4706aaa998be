import ./shmoo { shmoo_where }

const line = "dust in a bar of light"

// A controller that has stored a poem at 20 °C, and sweeps every half hour.
pub fn loaded(poem: Str, allowance: Allowance = 40) -> Controller {
  var controller = Controller(loom.weave(1, poem.size), 30, allowance)
  _ = controller.tick(0, 200)
  controller.write(0, poem)
  controller
}

fn row_current(controller: Controller) -> Int? {
  if controller.state is :driving(middle) { middle.setting.drive().row } else { none }
}

test "nothing is driven before the first sweep" {
  var controller = Controller(loom.weave(1, 1), 30, 40)
  expect controller.write(0, "a") fails :not_swept
  expect controller.read(0, 1) fails :not_swept
}

test "a sweep comes on schedule, and early once the temperature has moved 5 °C either way" {
  var controller = loaded(line)
  expect controller.tick(1, 249) is none
  expect controller.tick(2, 151) is none
  expect controller.tick(3, 250)?.cause == :drift
  expect controller.tick(4, 200)?.cause == :drift
  expect controller.tick(29, 200) is none
  expect controller.tick(30, 200)?.cause == :schedule
}

test "with a margin of 10 mA, a sweep also comes once the attic has warmed by 2.5 °C" {
  var controller = Controller(loom.weave(1, 0), 30, 10)
  expect controller.tick(0, 820)?.after is some(:driving(Middle { reach: 1, .. }))
  expect controller.tick(1, 844) is none
  expect controller.tick(2, 771) is none
  expect controller.tick(3, 845)?.cause == :drift
}

test "with over 10 mA of margin, or during a stop, an early sweep takes 5 °C of warming" {
  (allowance, start, reach) =
    each((Allowance(10), Temperature(740), 2), (20, 740, 2), (20, 820, 1), (10, 890, 0))

  var controller = Controller(loom.weave(1, 0), 30, allowance)
  expect controller.tick(0, start)?.after
      is some(:driving(middle) | :stopped(:too_narrow(middle, _)))
    and middle.reach == reach
  expect controller.tick(1, start + 49) is none
  expect controller.tick(2, start + 50)?.cause == :drift
}

test "the currents fall as the attic warms" {
  var controller = loaded(line)
  expect row_current(controller) == 290
  _ = controller.tick(30, 450)
  expect row_current(controller) == 220
  expect controller.read(0, line.size) == line.bytes
}

test "the controller stops in the heat, says why, and starts again with the poem intact" {
  var controller = loaded(line)
  _ = controller.tick(1, 650)
  expect controller.read(0, 1) fails :too_narrow(Middle { reach: 3, .. }, 40)
  _ = controller.tick(2, 1000)
  expect controller.write(0, "x") fails :nothing_passes
  _ = controller.tick(3, 300)
  expect controller.read(0, line.size) == line.bytes
}

fn square_of_passes(side: Int) -> Shmoo {
  shmoo_where((row, column) => row < side and column < side)
}

test "a margin of exactly the allowance is enough, and the next one down isn't" {
  allowance = each(Allowance(10), 20, 30, 40, 50, 60)
  side = 2 * allowance / 10 + 1
  expect decide(square_of_passes(side), allowance, allowance) is :driving(middle)
    and middle.margin() == allowance
  expect decide(square_of_passes(side - 1), allowance, allowance)
      is :stopped(:too_narrow(narrow, named))
    and narrow.margin() == allowance - 10
    and named == allowance
}

test "after a stop, the allowance alone isn't enough to start again" {
  var controller = loaded(line)
  expect controller.tick(30, 555)?.after is some(:driving(Middle { reach: 4, .. }))
  expect controller.tick(60, 560)?.after is some(:stopped(:too_narrow(Middle { reach: 3, .. }, 40)))
  expect controller.tick(90, 570)?.after is some(:stopped(:too_narrow(Middle { reach: 4, .. }, 40)))
  expect controller.tick(120, 480)?.after is some(:driving(Middle { reach: 5, .. }))
}

fn worst_weave() -> Weave {
  var grades = List.filled(shmoo.patch_cores, plane.Grade(430))
  grades[0] = 370
  Weave { store: Plane(grades), patch: Plane(grades) }
}

test "the worst cores stop the controller at 55 °C, and let it restart just below 45 °C" {
  var controller = Controller(worst_weave(), 1, 40)
  expect controller.tick(0, 549)?.after is some(:driving(_))
  expect controller.tick(1, 550)?.after is some(:stopped(_))
  expect controller.tick(2, 450)?.after is some(:stopped(_))
  expect controller.tick(3, 449)?.after is some(:driving(_))
}

test "each 10 mA of allowance moves the worst cores' stop and restart by 10 °C" {
  (allowance, hot) =
    each((Allowance(10), Temperature(850)), (20, 750), (30, 650), (50, 450), (60, 350))
  var controller = Controller(worst_weave(), 1, allowance)
  expect controller.tick(0, hot - 1)?.after is some(:driving(_))
  expect controller.tick(1, hot)?.after is some(:stopped(_))
  expect controller.tick(2, hot - 100)?.after is some(:stopped(_))
  expect controller.tick(3, hot - 101)?.after is some(:driving(_))

  // The closing dawn asks for no more than the first did.
  expect controller.tick(4, hot)?.after is some(:stopped(_))
  expect controller.tick(1439, hot - 1)?.after is some(:stopped(_))
  expect controller.tick(1440, hot - 1)?.after is some(:driving(_))
}

test "a stopped controller makes a last sweep at the closing dawn, unless one is due anyway" {
  (period, temperature, cause) =
    each((500, 601, Cause.closing_dawn), (500, 600, Cause.drift), (720, 601, Cause.schedule))

  var controller = Controller(loom.weave(1, 0), period, 40)
  expect controller.tick(0, 650)?.after is some(:stopped(_))
  expect controller.tick(1439, 601) is none
  expect controller.tick(1440, temperature)?.cause == cause
}

test "a controller that's driving makes no last sweep" {
  var controller = Controller(loom.weave(1, 0), 500, 40)
  expect controller.tick(0, 200)?.after is some(:driving(_))
  expect controller.tick(1440, 200) is none
}

test "the allowance restarts the controller at the closing dawn, and not a minute before" {
  var controller = Controller(loom.weave(1, 0), each(1, 1439), 40)
  expect controller.tick(0, 650)?.after is some(:stopped(_))
  expect controller.tick(1439, 570)?.after
    is some(:stopped(:too_narrow(Middle { reach: 4, .. }, 40)))
  expect controller.tick(1440, 570)?.after is some(:driving(Middle { reach: 4, .. }))
}

test "with less than the allowance, the controller stays stopped even at the closing dawn" {
  var controller = loaded(line)
  _ = controller.tick(1, 1000)
  _ = controller.tick(1440, 650)
  expect controller.read(0, 1) fails :too_narrow(Middle { reach: 3, .. }, 40)
}

type Address = Int where 0 <= it < line.size
type Step = jump(Temperature) | creep(i8) | put(Address, u8)

test "no weather and no write loses a byte" (steps: [Step; 12], allowance: Allowance) {
  var controller = loaded(line, allowance), model = copy line.bytes
  for index, step in steps {
    match step {
      :jump(temperature) => _ = controller.tick(index + 1, temperature)
      :creep(change) => {
        _ = controller.tick(index + 1, (controller.store.temperature + change).clamp(0, 1000))
      }
      :put(address, byte) => if controller.state is :driving(_) {
        controller.write(address, [byte])
        model[address] = byte
      }
    }

    if controller.state is :driving(_) { expect controller.read(0, line.size) == model }
  }

  _ = controller.tick(30, 200)
  expect controller.read(0, line.size) == model
}
