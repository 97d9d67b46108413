part of totals

pub proof fn one_precision_is_enough(units: Int, points: [Point], all: [Link], thousandths: Int) {
  require shows(units, points, all, thousandths)
  claim rounds_to(points, all, thousandths)

  spec precision = Precision { units }
  prove shows(precision.units, points, all, thousandths)
}

pub proof fn fits_in_an_i128(units: Int, points: [Point], all: [Link], thousandths: Int) {
  require shows(units, points, all, thousandths), all.size <= 1 << 48
  claim thousandths < 1 << 124

  prove every link in all { length_in(units, points, link) <= units << 65 } by {
    if link.from < points.size and link.to < points.size {
      lengths.distance_is_limited(units, points[link.from], points[link.to])
    }
  }

  sum_bounds(all, link => length_in(units, points, link), 0, units << 65)
  product_grows(units << 65, all.size, units << 65, 1 << 48)
}
