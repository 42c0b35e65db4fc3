// A fired tablet that has been put back on the GPU, to be drawn.
import gpu
import ../rules/clay { Moisture, cell_count }
import ../rules/fired { Fired }
import ../rules/herd { Herd }
import ../rules/tablet { Mark }
import ../slab { Slab }
import ../terrain { Terrain }

pub type Exhibit {
  pub readonly slab: Slab,
  pub readonly ground: gpu.Buffer<Moisture>,
  pub readonly terrain: Terrain,
  pub readonly marks: List<Mark>,
  pub readonly herd: Herd,
} where ground.size == cell_count

pub fn Exhibit.new(tablet: Fired) -> Exhibit {
  claim result.marks == tablet.marks and result.ground.items() == tablet.moisture
  claim result.herd.count == tablet.marks.sum(mark => mark.meaning.value)
  claim result.herd.is_accounted_for()
  claim herd.are_set_as(result.herd.animals.items(), tablet.imprints)

  Exhibit {
    slab: Slab(tablet.seed),
    ground: gpu.Buffer.of(tablet.moisture),
    terrain: Terrain.of(tablet.furrows),
    marks: tablet.marks,
    herd: Herd.of(tablet.imprints),
  }
}
