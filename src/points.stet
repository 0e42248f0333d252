// A scan's points, as they're kept in memory.
import vectors { Vec3, vec3 }
import ./columns { Column, Word }
import ./rows { rows_for }

pub type Point = Vec3<F64>

// Some of a scan's points, in millimeters. Each coordinate has a column, for SIMD to load from.
pub type Block {
  count: Size,
  pub readonly xs: Column,
  pub readonly ys: Column,
  pub readonly zs: Column,
}
  // The columns are of one size, and only their last row is filled up.
  claim @xs.rows() == rows_for(@count), @ys.rows() == @xs.rows(), @zs.rows() == @xs.rows()

pub fn Block.of_columns(count: Size, take xs: Column, take ys: Column, take zs: Column) -> Block {
  proved require xs.rows() == rows_for(count), ys.rows() == xs.rows(), zs.rows() == xs.rows()

  Block { count, xs, ys, zs }
}

pub fn Block.of(points: [Point]) -> Block {
  Block.of_floats(points.map(p => p.x), points.map(p => p.y), points.map(p => p.z))
}

pub fn Block.of_floats(take xs: List<F64>, take ys: List<F64>, take zs: List<F64>) -> Block {
  proved require ys.size == xs.size, zs.size == xs.size
  claim result.size() == xs.size

  count = xs.size
  Block { count, xs: Column.of_floats(xs), ys: Column.of_floats(ys), zs: Column.of_floats(zs) }
}

pub fn Block.size(self) -> Size { @count }

pub fn Block.point(self, index: Size) -> Point {
  require index < @size()

  vec3(@xs.at(index), @ys.at(index), @zs.at(index))
}

// Starts to load a group of points into the cache.
pub inline fn Block.prefetch(self, group: Size) {
  @xs.prefetch(group)
  @ys.prefetch(group)
  @zs.prefetch(group)
}

// Drops the columns' own words for the copies of them at `start`, and moves that past them.
pub fn Block.share(edit self, pool: Frozen<List<Word>>, edit start: Size) {
  claim @size() == (old self).size()

  @xs.share(pool, edit start)
  @ys.share(pool, edit start)
  @zs.share(pool, edit start)
}

pub fn point_count(scan: [Block]) -> Int { scan.sum(block => block.size()) }
