<svg xmlns="http://www.w3.org/2000/svg" viewBox="-5 0 42 42"><path d="M14 2h13v20c1 4 0 7-3 9l-12 8c-7 4-13-5-6-10l8-6z" fill="#4f8fd6"/><path d="M14 7h13M14 11h13" stroke="#fff" stroke-width="2"/></svg>
