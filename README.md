# Home Help Visit Claims

An HTTP service on Postgres that matches providers' claims for household help to an aging agency's service orders.
