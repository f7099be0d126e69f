// The old Python module, legacy/van_stock.py. old_module.py answers this port by calling it.
import glue
import ./kits { Kit, Limits }
import ./records { Records }

pub port OldModule {
  // The kit that stocks the most-used parts first.
  popular_kit(records: Records, limits: Limits) readonly -> Kit fails glue.LibraryError

  // Whether the kit completes each job on the first visit, in order.
  replay(records: Records, kit: Kit) readonly -> List<Bool> fails glue.LibraryError
}
