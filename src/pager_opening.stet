// Opens a pager. A writer first saves the last record again, and frees the spares that are torn.
part of pager

// The last record was only in the computer's memory, and was dropped just after recovery read it.
// Nothing has been changed, and opening again finds what the disk really holds.
pub data Vanished {}

pub fn Pager.open(layout: Layout, access: Access = :read_write) -> Pager {
  // It starts with just what recovery found.
  claim if succeeds {
    any mount.recover(scanned) returned found {
      scanned == layout
        and result.layout == layout
        and result.away == found.away
        and identical(result.swept, found.swept)
        and result.spares.held == found.spares.held
        and result.tip == found.chain[0].serial
        and result.last_serial == found.newest.serial
    }
  }

  claim if succeeds { result.spares.free.size > 0 }

  // As in the methods, a failure is never passed over, even by trying again.
  claim if succeeds {
    Pager.reclaim never failed and Medium.refresh never failed and Medium.sync never failed
  }

  // Opening to read changes nothing.
  claim if succeeds { result.access == access }
  claim if access is :read_only { Pager.write never called and Medium.refresh never called }

  // Opening to write first saves the last record, and then wipes each unreadable spare.
  claim before Pager.write(_, _, _) { has_saved_tip(layout) }
  claim if succeeds and access is :read_write { has_saved_tip(layout) }
  claim if succeeds and access is :read_write {
    after Pager.write returned _ { Medium.sync returned _ }
  }

  claim if succeeds and access is :read_write {
    any mount.recover(_) returned found {
      every spare in found.unreadable { was_wiped(spare) }
    }
  }

  // The next recovery will be able to read them all.
  claim if succeeds and access is :read_write {
    any mount.recover(_) returned found {
      every spare in found.unreadable { was_marked_unused(spare) }
    }
  }

  found = mount.recover(layout)
  if access is :read_write { save_again(layout, found) }
  var pager = Pager {
    layout,
    access,
    drive: found.drive,
    spares: found.spares,
    away: found.away,
    swept: found.swept,
    tip: found.chain[0].serial,
    last_serial: found.newest.serial,
  }

  if access is :read_write { pager.reclaim(found.unreadable) }
  pager
}

spec fn has_saved_tip(layout: Layout) -> Bool {
  any mount.recover(_) returned found { save_again(layout, found) returned _ }
}

// The run that wrote the last record may have died before it was saved. Nothing can be built on it,
// or overwritten because of it, until it is.
fn save_again(layout: Layout, found: Mount) {
  // What's saved is the very record that recovery found.
  claim if succeeds {
    every address in found.chain[0].addresses {
      any Medium.refresh(position) returned bytes {
        position == layout.shape.position(address)
          and sector.decode(bytes, address) == found.scan.get(address)
      }
    }
  }

  claim if succeeds {
    after Medium.refresh(_) returned _ { Medium.sync returned _ }
  }

  claim if succeeds { Medium.refresh never failed and Medium.sync never failed }

  for address in found.chain[0].addresses {
    saved = Medium.refresh(layout.shape.position(address))
    if sector.decode(saved, address) != found.scan.get(address) { fail Vanished {} }
  }

  Medium.sync()
}

// Makes ordinary free spares of those that can't be read, in three passes that are each synced.
//
// A torn spare may hold most of a record, which another torn write could complete, so it's wiped.
// Most pages end in zeros, so even a torn wipe could do that, unless the spare is spoiled first.
// Marking it unused comes last, since nothing wipes a spare that can be read.
//
// A spare that reads as spoiled or wiped gets all three, since an earlier sync may have failed.
fn Pager.reclaim(edit self, unreadable: [Address]) {
  proved require @access is :read_write
  proved require every address in unreadable { @spares.free.has(address) }
  claim if succeeds {
    every spare in unreadable { was_wiped(spare) and was_marked_unused(spare) }
  }

  claim if succeeds {
    after Pager.write returned _ { Medium.sync returned _ }
  }

  claim before Pager.write(_, spare, writing) {
    match writing {
      :spoiled(had) =>
        last head.read_bytes(_, _, address) returned bytes and address == spare and bytes == had
      :wiped => was_spoiled(spare) and are_spoils_synced()
      :readable(_) => was_wiped(spare) and are_wipes_synced()
    }
  }

  if unreadable.is_empty() { return }
  spoils = @drive.plan_pass(unreadable)
  for at, address in spoils {
    invariant every spare in spoils[..at] { was_spoiled(spare) }

    had = head.read_bytes(edit @drive, @layout, address)
    @write(address, :spoiled(had))
  }

  Medium.sync()
  wipes = @drive.plan_pass(unreadable)
  for at, address in wipes {
    invariant every spare in wipes[..at] { was_wiped(spare) }

    @write(address, :wiped)
  }

  Medium.sync()
  marks = @drive.plan_pass(unreadable)
  for at, address in marks {
    invariant every spare in marks[..at] { was_marked_unused(spare) }

    @write(address, :readable(:unused))
  }

  Medium.sync()
}

spec fn was_spoiled(spare: Address) -> Bool {
  any Pager.write(_, address, writing) returned _ { address == spare and writing is :spoiled(_) }
}

spec fn are_spoils_synced() -> Bool {
  after Pager.write(_, _, writing) returned _ {
    writing is not :spoiled(_) or Medium.sync returned _
  }
}

spec fn was_wiped(spare: Address) -> Bool {
  any Pager.write(_, address, writing) returned _ { address == spare and writing is :wiped }
}

spec fn are_wipes_synced() -> Bool {
  after Pager.write(_, _, writing) returned _ { writing is not :wiped or Medium.sync returned _ }
}

spec fn was_marked_unused(spare: Address) -> Bool {
  any Pager.write(_, address, writing) returned _ {
    address == spare and writing is :readable(:unused)
  }
}
