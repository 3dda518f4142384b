// The hotels that editors want first on one city's pages.
import json { Json }
import ./names { Slug }

pub type FeaturedIds = List<Slug>
  where it.size <= 10 and Set.of(it).size == it.size, "may list at most 10 hotels, and none twice"

// The feed may have moved or deleted any of these since they were chosen.
pub data Featured is Json { hotels: FeaturedIds }
