# stamps

Rebuilds a town's bylaws for a chosen day, and finds the procedures that still demand a personal seal.
