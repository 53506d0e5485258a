stet 55 sha384:26ddffcae810c9e652173bd82c143449b901fbec22662ef3d37be99e9c436ea6b13803723d2f2c6d0cbd96cded67af8a

// All that this program may access. If its code needs more, stet check says what to add.
limits src/main.stet
  may read $1
  // Under `config`, the runtime's list of hosts takes time that grows with the square of the cards.
  // In its place, the claims at the top of src/main.stet hold each request to its own card's URL.
  may connect to anything
  only src/inventory may use system.any_setting
  nobody may use other opt-outs
