// Why a request was refused. The client gets the case's name.
import json { Json }

pub type Refusal =
  | bad_token        // Nobody has that token.
  | try_later        // This address has tried too many wrong tokens.
  | replaced         // The courier has signed in on a later connection.
  | unknown_place    // A place isn't in the city's table.
  | id_in_use        // The restaurant has a different order with that id.
  | too_late         // The order's deadline has already passed.
  | too_far          // The order's deadline is more than a day off.
  | ready_too_late   // The order wouldn't be ready until after its deadline.
  | superseded       // The order has had a ready time with the same sequence, or a higher one.
  | too_many_orders  // The restaurant has too many orders, either open or in all.
  | stale_route      // The report was written before the courier's latest win.
  | unknown_order    // There's no such order.
  | taken            // The order has been won, and not by whoever is asking.
  | expired          // Nobody won the order before its deadline.
  | already_won      // The courier has won the order, so can't decline it.
  | not_offered      // The courier doesn't hold an offer for the order.
  | no_longer_fits   // They do, but it has just become too late for their route.
  | detour_too_long  // It fits, but only with a longer detour than the claim allows.

pub Refusal is Json
