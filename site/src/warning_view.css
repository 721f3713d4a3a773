.each-buyer { display: grid; flex: 1 1 18rem; gap: 0.4rem }
