date,flow_l_s
2023-06-10,39.0
2023-06-11,41.9
2023-06-12,41.4
2023-06-13,43.7
2023-06-14,42.8
2023-06-15,42.2
2023-06-16,41.7
2023-06-17,41.4
2023-06-18,41.1
2023-06-19,40.9
2023-06-20,40.6
2023-06-21,41.6
2023-06-22,41.0
2023-06-23,40.5
2023-06-24,40.0
2023-06-25,39.5
2023-06-26,39.0
2023-06-27,38.6
2023-06-28,38.1
2023-06-29,37.5
2023-06-30,37.0
2023-07-01,36.4
2023-07-02,40.5
2023-07-03,38.6
2023-07-04,37.0
2023-07-05,35.7
2023-07-06,34.5
2023-07-07,47.1
2023-07-08,42.3
2023-07-09,38.6
2023-07-10,35.7
2023-07-11,33.4
2023-07-12,31.6
2023-07-13,30.0
2023-07-14,28.7
2023-07-15,27.5
2023-07-16,26.4
2023-07-17,25.4
2023-07-18,24.5
2023-07-19,23.6
2023-07-20,22.7
2023-07-21,21.9
2023-07-22,21.4
2023-07-23,20.6
2023-07-24,19.8
2023-07-25,19.0
2023-07-26,18.3
2023-07-27,17.6
2023-07-28,16.9
2023-07-29,16.3
2023-07-30,15.7
2023-07-31,15.1
2023-08-01,14.5
2023-08-02,14.0
2023-08-03,13.4
2023-08-04,12.9
2023-08-05,12.4
2023-08-06,12.0
2023-08-07,11.5
2023-08-08,11.4
2023-08-09,10.9
2023-08-10,10.5
2023-08-11,10.1
2023-08-12,9.7
2023-08-13,9.3
2023-08-14,9.0
2023-08-15,8.7
2023-08-16,14.4
2023-08-17,12.5
2023-08-18,11.0
2023-08-19,9.9
2023-08-20,9.1
2023-08-21,10.1
2023-08-22,9.1
2023-08-23,8.4
2023-08-24,7.8
2023-08-25,7.3
2023-08-26,7.0
2023-08-27,6.7
2023-08-28,6.5
2023-08-29,6.3
2023-08-30,6.1
2023-08-31,6.0
2023-09-01,5.8
2023-09-02,5.7
2023-09-03,5.6
2023-09-04,5.8
2023-09-05,5.6
2023-09-06,5.5
2023-09-07,5.4
2023-09-08,5.3
2023-09-09,25.3
2023-09-10,19.6
2023-09-11,15.5
2023-09-12,12.8
2023-09-13,10.6
2023-09-14,9.0
2023-09-15,7.9
2023-09-16,10.4
2023-09-17,8.8
2023-09-18,7.7
2023-09-19,10.6
2023-09-20,9.0
2023-09-21,7.8
2023-09-22,6.9
2023-09-23,6.3
2023-09-24,5.8
2023-09-25,5.5
2023-09-26,8.0
2023-09-27,7.0
2023-09-28,6.3
2023-09-29,5.8
2023-09-30,5.5
2024-06-10,49.1
2024-06-11,49.1
2024-06-12,49.2
2024-06-13,49.3
2024-06-14,49.4
2024-06-15,49.7
2024-06-16,49.7
2024-06-17,49.6
2024-06-18,49.5
2024-06-19,49.4
2024-06-20,49.3
2024-06-21,49.1
2024-06-22,48.9
2024-06-23,48.6
2024-06-24,48.2
2024-06-25,49.0
2024-06-26,48.2
2024-06-27,47.5
2024-06-28,46.8
2024-06-29,46.1
2024-06-30,45.3
2024-07-01,44.6
2024-07-02,43.9
2024-07-03,43.1
2024-07-04,42.3
2024-07-05,41.4
2024-07-06,40.6
2024-07-07,39.7
2024-07-08,38.8
2024-07-09,37.9
2024-07-10,54.7
2024-07-11,48.8
2024-07-12,44.2
2024-07-13,52.2
2024-07-14,63.4
2024-07-15,54.0
2024-07-16,47.8
2024-07-17,42.2
2024-07-18,37.9
2024-07-19,34.5
2024-07-20,31.8
2024-07-21,29.7
2024-07-22,40.6
2024-07-23,45.9
2024-07-24,47.4
2024-07-25,39.9
2024-07-26,34.3
2024-07-27,30.0
2024-07-28,26.8
2024-07-29,24.2
2024-07-30,22.2
2024-07-31,20.5
2024-08-01,19.2
2024-08-02,18.0
2024-08-03,17.0
2024-08-04,16.1
2024-08-05,15.5
2024-08-06,14.8
2024-08-07,14.1
2024-08-08,13.5
2024-08-09,12.9
2024-08-10,14.7
2024-08-11,13.5
2024-08-12,12.6
2024-08-13,21.0
2024-08-14,17.8
2024-08-15,19.4
2024-08-16,16.5
2024-08-17,14.3
2024-08-18,12.7
2024-08-19,11.5
2024-08-20,10.5
2024-08-21,9.8
2024-08-22,9.8
2024-08-23,9.2
2024-08-24,8.7
2024-08-25,8.3
2024-08-26,7.9
2024-08-27,7.6
2024-08-28,7.4
2024-08-29,17.9
2024-08-30,14.7
2024-08-31,12.4
2024-09-01,10.7
2024-09-02,9.5
2024-09-03,8.6
2024-09-04,7.9
2024-09-05,7.4
2024-09-06,7.0
2024-09-07,10.1
2024-09-08,9.0
2024-09-09,8.1
2024-09-10,7.5
2024-09-11,7.0
2024-09-12,8.5
2024-09-13,7.7
2024-09-14,7.1
2024-09-15,6.7
2024-09-16,6.4
2024-09-17,7.6
2024-09-18,7.0
2024-09-19,6.6
2024-09-20,6.3
2024-09-21,6.0
2024-09-22,5.9
2024-09-23,5.7
2024-09-24,5.6
2024-09-25,5.5
2024-09-26,5.5
2024-09-27,5.4
2024-09-28,5.4
2024-09-29,5.3
2024-09-30,5.3
2025-06-10,27.6
2025-06-11,27.8
2025-06-12,28.0
2025-06-13,28.2
2025-06-14,28.3
2025-06-15,28.4
2025-06-16,28.5
2025-06-17,28.5
2025-06-18,28.5
2025-06-19,28.5
2025-06-20,28.4
2025-06-21,28.3
2025-06-22,28.2
2025-06-23,28.1
2025-06-24,27.9
2025-06-25,27.6
2025-06-26,27.4
2025-06-27,27.1
2025-06-28,26.8
2025-06-29,26.5
2025-06-30,26.1
2025-07-01,25.7
2025-07-02,25.3
2025-07-03,24.9
2025-07-04,24.5
2025-07-05,24.0
2025-07-06,23.5
2025-07-07,23.0
2025-07-08,22.5
2025-07-09,22.0
2025-07-10,21.4
2025-07-11,20.9
2025-07-12,20.3
2025-07-13,19.8
2025-07-14,19.2
2025-07-15,18.7
2025-07-16,18.1
2025-07-17,17.6
2025-07-18,17.0
2025-07-19,16.5
2025-07-20,15.9
2025-07-21,15.4
2025-07-22,14.9
2025-07-23,14.4
2025-07-24,13.9
2025-07-25,13.4
2025-07-26,12.9
2025-07-27,12.4
2025-07-28,12.0
2025-07-29,11.5
2025-07-30,11.1
2025-07-31,10.7
2025-08-01,10.3
2025-08-02,9.9
2025-08-03,9.5
2025-08-04,9.1
2025-08-05,8.8
2025-08-06,8.5
2025-08-07,8.2
2025-08-08,7.9
2025-08-09,8.6
2025-08-10,8.0
2025-08-11,7.6
2025-08-12,7.2
2025-08-13,6.8
2025-08-14,6.5
2025-08-15,6.3
2025-08-16,6.1
2025-08-17,24.1
2025-08-18,18.8
2025-08-19,14.9
2025-08-20,12.1
2025-08-21,10.1
2025-08-22,8.5
2025-08-23,7.4
2025-08-24,6.6
2025-08-25,6.0
2025-08-26,5.5
2025-08-27,5.2
2025-08-28,4.9
2025-08-29,4.7
2025-08-30,4.5
2025-08-31,4.3
2025-09-01,4.2
2025-09-02,4.1
2025-09-03,4.0
2025-09-04,4.0
2025-09-05,3.9
2025-09-06,3.9
2025-09-07,3.8
2025-09-08,3.8
2025-09-09,3.7
2025-09-10,5.6
2025-09-11,5.0
2025-09-12,29.1
2025-09-13,21.9
2025-09-14,16.8
2025-09-15,13.0
2025-09-16,10.4
2025-09-17,8.4
2025-09-18,7.0
2025-09-19,6.0
2025-09-20,5.3
2025-09-21,4.7
2025-09-22,4.3
2025-09-23,4.1
2025-09-24,3.8
2025-09-25,3.7
2025-09-26,3.6
2025-09-27,3.5
2025-09-28,3.4
2025-09-29,4.3
2025-09-30,4.0
