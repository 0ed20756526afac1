5 nodes, allowing for 1 liar: 1 round to agree within 7/10 in every share.
A mix is (reservoirs, groundwater, desalination), and ~ marks a rounded number.

Proposals
  node 1          (1/2, 1/2, 0)
  node 2          (0, 1/3, 2/3)
  node 3          (123456789012345678901/1000000000000000000000, 0, 876543210987654321099/1000000000000000000000)
  node 4          (2/3, 0, 1/3)
  node 5          (1, 0, 0)  liar: silent
  honest polygon  (0, 1/3, 2/3) (123456789012345678901/1000000000000000000000, 0, 876543210987654321099/1000000000000000000000) (2/3, 0, 1/3) (1/2, 1/2, 0)

Round 1
  As nodes 1,3 heard it
    from 1          (1/2, 1/2, 0)
    from 2          (0, 1/3, 2/3)
    from 3          (123456789012345678901/1000000000000000000000, 0, 876543210987654321099/1000000000000000000000)
    from 4          (2/3, 0, 1/3)
    without 1       (0, 1/3, 2/3) (123456789012345678901/1000000000000000000000, 0, 876543210987654321099/1000000000000000000000) (2/3, 0, 1/3)
    without 2       (123456789012345678901/1000000000000000000000, 0, 876543210987654321099/1000000000000000000000) (2/3, 0, 1/3) (1/2, 1/2, 0)
    without 3       (0, 1/3, 2/3) (2/3, 0, 1/3) (1/2, 1/2, 0)
    without 4       (0, 1/3, 2/3) (123456789012345678901/1000000000000000000000, 0, 876543210987654321099/1000000000000000000000) (1/2, 1/2, 0)
    common area     (1123456789012345678901/4129629632962962963297, 1629629632962962963297/8259259265925925926594, 1460905351646090535165/2753086421975308642198)
    new mix         (1123456789012345678901/4129629632962962963297, 1629629632962962963297/8259259265925925926594, 1460905351646090535165/2753086421975308642198)
  As node 2 heard it
    from 1          (1/2, 1/2, 0)
    from 2          (0, 1/3, 2/3)
    from 3          (123456789012345678901/1000000000000000000000, 0, 876543210987654321099/1000000000000000000000)
    from 4          (2/3, 0, 1/3)
    without 1       (0, 1/3, 2/3) (123456789012345678901/1000000000000000000000, 0, 876543210987654321099/1000000000000000000000) (2/3, 0, 1/3)
    without 2       (123456789012345678901/1000000000000000000000, 0, 876543210987654321099/1000000000000000000000) (2/3, 0, 1/3) (1/2, 1/2, 0)
    without 3       (0, 1/3, 2/3) (2/3, 0, 1/3) (1/2, 1/2, 0)
    without 4       (0, 1/3, 2/3) (123456789012345678901/1000000000000000000000, 0, 876543210987654321099/1000000000000000000000) (1/2, 1/2, 0)
    common area     (1123456789012345678901/4129629632962962963297, 1629629632962962963297/8259259265925925926594, 1460905351646090535165/2753086421975308642198)
    new mix         (163228699/600000000, 78923767/400000000, 636771301/1200000000)  shortened
  As node 4 heard it
    from 1          (1/2, 1/2, 0)
    from 2          (0, 1/3, 2/3)
    from 3          (123456789012345678901/1000000000000000000000, 0, 876543210987654321099/1000000000000000000000)
    from 4          (2/3, 0, 1/3)
    without 1       (0, 1/3, 2/3) (123456789012345678901/1000000000000000000000, 0, 876543210987654321099/1000000000000000000000) (2/3, 0, 1/3)
    without 2       (123456789012345678901/1000000000000000000000, 0, 876543210987654321099/1000000000000000000000) (2/3, 0, 1/3) (1/2, 1/2, 0)
    without 3       (0, 1/3, 2/3) (2/3, 0, 1/3) (1/2, 1/2, 0)
    without 4       (0, 1/3, 2/3) (123456789012345678901/1000000000000000000000, 0, 876543210987654321099/1000000000000000000000) (1/2, 1/2, 0)
    common area     (1123456789012345678901/4129629632962962963297, 1629629632962962963297/8259259265925925926594, 1460905351646090535165/2753086421975308642198)
    new mix         (816143497/3000000000, 1183856503/6000000000, 1061285501/2000000000)  shortened
  The honest mixes now differ by 1/1500000000

Final mixes
  node 1          (~27.2%, ~19.73%, ~53.06%) = (1123456789012345678901/4129629632962962963297, 1629629632962962963297/8259259265925925926594, 1460905351646090535165/2753086421975308642198)
  node 2          (~27.2%, ~19.73%, ~53.06%) = (163228699/600000000, 78923767/400000000, 636771301/1200000000)
  node 3          (~27.2%, ~19.73%, ~53.06%) = (1123456789012345678901/4129629632962962963297, 1629629632962962963297/8259259265925925926594, 1460905351646090535165/2753086421975308642198)
  node 4          (~27.2%, ~19.73%, ~53.06%) = (816143497/3000000000, 1183856503/6000000000, 1061285501/2000000000)
  differ by       ~0% = 1/1500000000
  honest polygon  holds them all
  network         200 messages in 1,234 simulated ms
