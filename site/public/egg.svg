<svg xmlns="http://www.w3.org/2000/svg" viewBox="0 0 32 32"><path d="M3 17C1 8 9 2 16 4c8-3 16 5 13 13c2 9-7 14-13 11C8 31 1 25 3 17z" fill="#fffdf7" stroke="#33241f" stroke-width="2"/><circle cx="16" cy="16" r="6" fill="#ffc533" stroke="#33241f" stroke-width="2"/></svg>
