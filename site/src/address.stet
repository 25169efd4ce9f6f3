// The page's own address, and the links that are copied from it. `opening` opens them.
import browser { window }
import router
import widgets/toasts
import ./copier { Copier }
import ./link
import ./record { Record }
import ./world { World }

// An address such as "/?seed=7" always begins with the same hanging.
pub fn first_seed() -> u16 {
  u16.wrap((router.query("seed") else "").to_int() else Random.below(65_536))
}

// The address holds a hanging that's been worked on, so that a reload keeps it.
pub fn rewrite(world: World) {
  if world.is_worked_on {
    router.replace("/#{link.write(world.record())}")
  } else if not router.fragment().is_empty() {
    router.replace("/")
  }
}

pub action copy_link(record: Record) {
  skip if running

  if await Copier.write("{window.origin}/#{link.write(record)}") is :copied {
    toasts.show("Link copied.", kind: :success)
  } else {
    toasts.show("The link couldn't be copied.", kind: :error)
  }
}
