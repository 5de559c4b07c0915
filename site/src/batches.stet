// The three ways in which the boxes on a list are packed.
import ../../src/packing { Difference, PackingBox }

// Boxes that were standard at the cutoff, and that shortfalls have changed in the same way.
pub data Batch { differences: List<Difference>, boxes: List<PackingBox> }

pub data Sorted { standard: List<PackingBox>, batches: List<Batch>, changed: List<PackingBox> }

// Each part keeps the list's order, and the batches are in the order of their first boxes.
pub fn sorted_for_packing(boxes: [PackingBox]) -> Sorted {
  var sorted = Sorted { standard: [], batches: [], changed: [] }
  for box in boxes {
    if box.differences.is_empty() {
      sorted.standard.push(box)
    } else if not box.was_standard {
      sorted.changed.push(box)
    } else if sorted.batches.find_where(batch => batch.differences == box.differences) is some(at) {
      sorted.batches[at].boxes.push(box)
    } else {
      sorted.batches.push(Batch { differences: box.differences, boxes: [box] })
    }
  }

  sorted
}
