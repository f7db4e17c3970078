// Reads and compares samples.

import subdivide { Blendable, Sample }

pub fn values<T: Blendable>(samples: [Sample<T>]) -> List<T> { samples.map(it => it.value) }

pub fn positions<T: Blendable>(samples: [Sample<T>]) -> List<F64> { samples.map(it => it.position) }

// Lists a sample's influences, each as its point and its weight.
pub fn shares<T: Blendable>(sample: Sample<T>) -> List<(Int, F64)> {
  sample.influences.map(share => (share.point, share.weight))
}

pub fn is_close(a: F64, b: F64) -> Bool { (a - b).abs() <= 1e-9 * (1.0 + b.abs()) }
