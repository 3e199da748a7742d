stet 55 sha384:26ddffcae810c9e652173bd82c143449b901fbec22662ef3d37be99e9c436ea6b13803723d2f2c6d0cbd96cded67af8a

// All that this program may access.
limits src/main.stet
  may listen on ($HOST or 127.0.0.1):($PORT or 8080)
  may connect to $DATABASE_URL
  only src/access may use server/tables
  only src/staff may use http.SignedIn.admit, http.Anyone.admit
  only src/roles may use members.set_role, members.allowed_by_app, password_reset.invite_by_hand
  // These are for the key of a veteran's group of rows, and for what the library can't do to accounts.
  only src/case_store, src/roles may use db.unchecked
