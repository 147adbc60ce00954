import random
import ./model { every_stand, model_is_clear }
import ./samples { Scale, any_profile }

test "it agrees with the model on each row that has only clear rows in front" (seed: u64) {
  var rng = random.new(seed)
  for scale in Scale.all {
    for _ in 0..20 {
      given = any_profile(edit rng, scale)
      site = Site(given)
      for floors in every_stand(given) {
        var below: Length = 0
        for row, floor in floors {
          is_clear = model_is_clear(given, floors, row)
          expect RowCheck(site, row).is_clear(below, floor - below) == is_clear
          if not is_clear { break }
          below = floor
        }
      }
    }
  }
}
