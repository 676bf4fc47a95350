<svg xmlns="http://www.w3.org/2000/svg" viewBox="0 0 24 24">
  <path fill="#d9622b" d="M12 1.5C9.7 1.5 8.3 3.4 8.3 5.6C8.3 6.2 8.4 6.8 8.6 7.3C5.5 8.5 1.5 9.9 1.5 12C1.5 13.6 4.3 14 6.5 14.1C5.3 16.6 3 19.3 3 21.3C3 22.1 3.5 22.5 4.3 22.5H8.7C9.7 22.5 10.7 18.7 12 18.7S14.3 22.5 15.3 22.5H19.7C20.5 22.5 21 22.1 21 21.3C21 19.3 18.7 16.6 17.5 14.1C19.7 14 22.5 13.6 22.5 12C22.5 9.9 18.5 8.5 15.4 7.3C15.6 6.8 15.7 6.2 15.7 5.6C15.7 3.4 14.3 1.5 12 1.5Z"/>
</svg>
