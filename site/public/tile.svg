<svg xmlns="http://www.w3.org/2000/svg" viewBox="0 0 40 40" fill="none" stroke="#fff" stroke-opacity=".11"><path d="M0 20A20 20 0 0 0 20 0a20 20 0 0 0 20 20 20 20 0 0 0-20 20A20 20 0 0 0 0 20M0 8a8 8 0 0 0 8-8m24 0a8 8 0 0 0 8 8m0 24a8 8 0 0 0-8 8M8 40a8 8 0 0 0-8-8"/><circle cx="20" cy="20" r="3"/></svg>
