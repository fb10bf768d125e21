.switches { display: flex; flex-wrap: wrap; justify-content: space-evenly; gap: 4px 14px }
