// Works out which volumes are needed to restore a folder.
import ./catalog { File, Volume }
import ./pick_list { picks_for }
import ./recovery { Fate, Source, fate_of, pieces_of }

pub data Plan {
  // How many files can be restored as they stood, and the volumes that they're on.
  recoverable: Int = 0,
  volumes: Set<Volume> = Set(),
  // The positions of the other files, and the volumes of the older versions offered for them.
  lost: List<Size> = [],
  older_volumes: Set<Volume> = Set(),
}

spec fn can_restore(file: File, version: Size, volumes: Set<Volume>) -> Bool {
  any stored in file.versions[version].copies {
    every volume in stored.pieces { volumes.has(volume) }
  }
}

spec fn is_within(file: File, source: Source, volumes: Set<Volume>) -> Bool {
  file.versions.get(source.version) is some(version)
    and version.copies.get(source.stored) is some(stored)
    and every volume in stored.pieces { volumes.has(volume) }
}

spec fn has_volumes_for(plan: Plan, file: File, fate: Fate) -> Bool {
  match fate {
    :recoverable(source) => is_within(file, source, plan.volumes)
    :lost(_, some(older)) => is_within(file, older, plan.older_volumes)
    :absent | :lost(_, none) => true
  }
}

spec fn is_held(file: File, folder: Str, backup: Size) -> Bool {
  file.path.starts_with(folder) and file.timeline.version_at(backup) is not none
}

// `folder` is empty or ends in a slash.
pub fn plan_for(files: [File], folder: Str, backup: Size, unavailable: Set<Volume>) -> Plan {
  // Someone who fetches just these volumes gets back every file that isn't named as lost.
  claim every number, file in files {
    if file.path.starts_with(folder) and file.timeline.version_at(backup) is some(version) {
      can_restore(file, version, result.volumes) or result.lost.has(number)
    }
  }

  // Nobody is sent for an unavailable volume, or told that a file is lost when it isn't.
  claim every volume in result.volumes { not unavailable.has(volume) }
  claim every volume in result.older_volumes { not unavailable.has(volume) }
  claim every number in result.lost {
    files[number].path.starts_with(folder)
      and fate_of(files[number], backup, unavailable) is :lost(_, _)
  }

  // The volumes for older versions have a whole copy of each one that's offered.
  claim every number in result.lost {
    if fate_of(files[number], backup, unavailable) is :lost(_, some(older)) {
      can_restore(files[number], older.version, result.older_volumes)
    }
  }

  // The volumes are those of the very copies that are restored or offered.
  claim every file in files {
    if file.path.starts_with(folder) {
      has_volumes_for(result, file, fate_of(file, backup, unavailable))
    }
  }

  // Nobody is sent for a volume that the folder has no use for.
  claim every volume in result.volumes {
    any file in files {
      file.path.starts_with(folder)
        and fate_of(file, backup, unavailable) is :recoverable(source)
        and pieces_of(file, source).has(volume)
    }
  }

  claim every volume in result.older_volumes {
    any number in result.lost {
      fate_of(files[number], backup, unavailable) is :lost(_, some(older))
        and pieces_of(files[number], older).has(volume)
    }
  }

  // Each of the folder's files is counted once, as recoverable or as lost.
  claim result.recoverable + result.lost.size == files.count(file => is_held(file, folder, backup))
  claim every i in 1..result.lost.size { result.lost[i - 1] < result.lost[i] }

  var plan = Plan {}
  for number, file in files {
    invariant every done in 0..number {
      if files[done].path.starts_with(folder)
          and files[done].timeline.version_at(backup) is some(version) {
        can_restore(files[done], version, plan.volumes) or plan.lost.has(done)
      }
    }

    invariant every done in files[..number] {
      if done.path.starts_with(folder) {
        has_volumes_for(plan, done, fate_of(done, backup, unavailable))
      }
    }

    if not file.path.starts_with(folder) { continue }
    match fate_of(file, backup, unavailable) {
      :absent => {}
      :recoverable(source) => {
        plan.recoverable += 1
        plan.volumes.extend(pieces_of(file, source))
      }
      :lost(_, older) => {
        plan.lost.push(number)
        if older is some(source) { plan.older_volumes.extend(pieces_of(file, source)) }
      }
    }
  }

  plan
}

// No piece is on a volume that a list leaves out, and no volume in a list has nothing to take. This
// is only for its claim.
pub fn picks_match_plan(
  files: [File],
  folder: Str,
  backup: Size,
  unavailable: Set<Volume>,
) -> ProofOnly<Bool> {
  claim result

  plan = plan_for(files, folder, backup, unavailable)
  picks = picks_for(files, folder, backup, unavailable)

  // A volume's first pick is from a copy that the plan has the volumes for.
  prove every _, here in picks {
    every pick in here {
      has_volumes_for(plan, files[pick.file], fate_of(files[pick.file], backup, unavailable))
    }
  }

  prove every _, here in picks { here.has(here[0]) }
  prove every volume, _ in picks { plan.volumes.has(volume) or plan.older_volumes.has(volume) }

  // Each of the plan's volumes has a piece of such a copy, and so it has a pick.
  prove every volume in plan.volumes { picks.has(volume) }
  prove every number in plan.lost {
    number < files.size and files[number].path.starts_with(folder)
  }

  prove every number in plan.lost {
    if fate_of(files[number], backup, unavailable) is :lost(_, some(older)) {
      every volume in pieces_of(files[number], older) { picks.has(volume) }
    }
  }

  prove every volume in plan.older_volumes { picks.has(volume) }
  proof_only(
    every volume: Volume {
      picks.has(volume) == (plan.volumes.has(volume) or plan.older_volumes.has(volume))
    }
  )
}
