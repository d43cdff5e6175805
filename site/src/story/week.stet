import ./episode { Episode }
import ./friday { friday }
import ./monday { monday }
import ./thursday { thursday }
import ./tuesday { tuesday }
import ./wednesday { wednesday }

pub const episodes: List<Episode> = [monday, tuesday, wednesday, thursday, friday]
