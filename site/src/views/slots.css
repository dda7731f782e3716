.slots { outline: none; }
small { white-space: normal; }
