// The tab keeps its walk, so that a reload or a visit to another site doesn't lose it.
import ../player
import ../rules/link
import ../rules/walk { Walk }

const storage_key = "walk"

pub live code = player.whole_walk.map(link.encode)

pub fn stored_walk() -> Walk? { link.decode(try Storage.get(:tab, storage_key)) }

task store_walk {
  restart on @code

  // In a browser that allows no storage, the page still plays.
  _ = Storage.set(:tab, storage_key, @code)
}
