// Finds the directions in which a region is thin, by the LLL algorithm in whole numbers (Cohen,
// A Course in Computational Algebraic Number Theory, 2.6.7).
import big { Integer }
import ./effort { Effort, steps_for }
import ./integers { floor_div, nearest_div }

pub type Vector = List<Integer>

pub fn dot(one: [Integer], other: [Integer]) -> Integer {
  var sum = Integer.from_int(0)
  for at, item in one {
    if not item.is_zero() { sum = sum.add(item.mul(other[at])) }
  }

  sum
}

pub fn plus_multiple(one: [Integer], times: Integer, other: [Integer]) -> Vector {
  List.filled_by(one.size, at => one[at].add(times.mul(other[at])))
}

// Each whole point is a sum of whole multiples of the steps. Its dot product with a step's gauge
// says how many of that step it takes.
pub type Basis { pub readonly steps: List<Vector>, pub readonly gauges: List<Vector> }

pub fn Basis.new(size: Size) -> Basis {
  units = List.filled_by(size, row => {
    List.filled_by(size, column => Integer.from_int(if row == column { 1 } else { 0 }))
  })

  Basis { steps: units, gauges: units }
}

// Gram-Schmidt without fractions. `volumes[k]` is the squared volume that the first k steps span,
// and `shadows[k][j] / volumes[j + 1]` is how far step k leans along step j.
data Shape { volumes: Vector, shadows: List<Vector> }

fn Shape.of(images: [Vector], edit effort: Effort) -> Shape {
  var volumes: Vector = [Integer.from_int(1)], shadows = List.filled(images.size, List<Integer>())
  for k, image in images {
    effort.spend((k + 1) * (image.size + 2 * k * steps_for(volumes[k])))
    for j in 0..=k {
      var product = dot(image, images[j])
      for i in 0..j {
        product =
          floor_div(volumes[i + 1].mul(product).sub(shadows[k][i].mul(shadows[j][i])), volumes[i])
      }

      if j < k { shadows[k].push(product) } else { volumes.push(product) }
    }
  }

  Shape { volumes, shadows }
}

// Takes as many of step j out of step k as leaves it leaning the least.
fn Basis.straighten(edit self, edit shape: Shape, k: Size, j: Size) {
  times = nearest_div(shape.shadows[k][j], shape.volumes[j + 1])
  if times.is_zero() { return }
  @steps[k] = plus_multiple(@steps[k], times.neg(), @steps[j])
  @gauges[j] = plus_multiple(@gauges[j], times, @gauges[k])
  shape.shadows[k][j] = shape.shadows[k][j].sub(times.mul(shape.volumes[j + 1]))
  for i in 0..j {
    shape.shadows[k][i] = shape.shadows[k][i].sub(times.mul(shape.shadows[j][i]))
  }
}

// Swaps step k with the one before it, if it's enough shorter.
fn Basis.promote(edit self, edit shape: Shape, k: Size) -> Bool {
  (lean, before, after) =
    (copy shape.shadows[k][k - 1], copy shape.volumes[k], copy shape.volumes[k + 1])
  volume = floor_div(shape.volumes[k - 1].mul(after).add(lean.mul(lean)), before)
  if volume.mul_int(4).compare(before.mul_int(3)) >= 0 { return false }
  @steps.swap(k, k - 1)
  @gauges.swap(k, k - 1)
  shape.shadows.swap(k, k - 1)
  shape.shadows[k - 1].truncate(k - 1)
  shape.shadows[k].push(lean)
  for edit row in shape.shadows[k + 1..] {
    along = copy row[k]
    row[k] = floor_div(after.mul(row[k - 1]).sub(lean.mul(along)), before)
    row[k - 1] = floor_div(volume.mul(along).add(lean.mul(row[k])), after)
  }

  shape.volumes[k] = volume
  true
}

// Makes the steps short, and puts the shortest about first. A step's length is that of its dot
// products with `rulers`, which can't all be 0.
pub fn Basis.reduce(edit self, rulers: [Vector], edit effort: Effort) {
  var shape = Shape.of(@steps.map(step => rulers.map(ruler => dot(ruler, step))), edit effort)
  var k = 1
  while k < @steps.size {
    effort.spend(@steps.size * (2 + steps_for(shape.volumes[k]) / 2))
    @straighten(edit shape, k, k - 1)
    if @promote(edit shape, k) {
      k = max(k - 1, 1)
    } else {
      for j in reverse 0..k - 1 { @straighten(edit shape, k, j) }
      k += 1
    }
  }
}
