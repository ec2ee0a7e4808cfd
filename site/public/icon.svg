<svg xmlns="http://www.w3.org/2000/svg" viewBox="0 0 32 32"><rect width="32" height="32" rx="8" fill="#1d1f52"/><circle cx="15" cy="17" r="9" fill="#ffe9b3"/><circle cx="20" cy="13" r="8" fill="#1d1f52"/></svg>
