import ./array
import ./picture { Color }
import ./plain/demand as plain_demand

test "a lane's cost of errors is the plain version's, to the last bit" (
  pixels: [Color; 64],
  choice: u8,
) {
  errors = array.map(pixels, color => Shade.of(color))
  lane = choice % lanes
  var across = [[F32(0); lanes]; 64], total = F32(0)
  for plane in [errors.map(e => e.red), errors.map(e => e.green), errors.map(e => e.blue)] {
    rows: [Row; 64] =
      array.filled_by(spot => array.filled_by(k => if k == lane { plane[spot] } else { 1.0 }))
    total += cost_of_errors(rows, edit across)[lane]
  }

  expect total == plain_demand.cost_of_errors(errors)
}
