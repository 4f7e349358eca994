.points-field { display: flex; flex-wrap: wrap; align-items: center; gap: 0.4rem }
label { display: flex; flex: 1; justify-content: space-between; align-items: center; gap: 0.5rem }
input { flex: 0 1 5.5rem; width: 0; min-width: 4rem }
small { flex-basis: 100% }
form { max-width: none }
