stet 56 sha384:658c0ceddce032c2ec93ad0d6c2df790ca35b82e3f3ce2910de0543e517042ed50e513aa28f6096ac7d51be6bb79e9c1

// The sites that the page may load from or send to. It checks each address against this as it runs (stet doc NEEDS, Pages).
limits site
  may connect to self

  // Notes about feuds must never be printed. So print/sheet, the views that it draws and rules/
  // are left off this line, and can't read the store, a screen's vars or the browser. They know
  // only what they're passed.
  only site/src/app, site/src/masthead, site/src/navigation, site/src/store, site/src/wedding_menu, site/src/guests/, site/src/print/printing, site/src/seating/, site/src/ties/ may use ports, site/src/app.stet, site/src/masthead.stet, site/src/navigation.stet, site/src/store.stet, site/src/wedding_menu.stet, site/src/guests/, site/src/print/printing.stet, site/src/seating/, site/src/ties/

ui site/
