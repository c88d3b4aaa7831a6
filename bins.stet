// Cuts items into ordered bins, by edges that are given or are derived from the items' keys.

pub module

import ./bounds

pub type Edges<K: Ordered + Copy + Owned> = bounds.Edges<K>
pub type Owner = bounds.Owner
pub type Outer = bounds.Outer
pub type Place = bounds.Place
pub type Problem = bounds.Problem
pub type Range<K> = bounds.Range<K>
